// Runs the real main on a simulated machine. The tests that do so are in scenes/, by subject.
import server/scenarios { main_host }
import ./scenes/samples { fruit }

// The disk has no room for even one more byte.
pub fn with_tool(scene: fn()) {
  scenarios.run(main, autostart: false, files: [("fruit", fruit), ("empty", "")], () => {
    main_host().edit_disk(disk => { disk.free_bytes = 0 })
    scene()
  })
}

pub fn with_empty_disk(scene: fn()) { scenarios.run(main, autostart: false, scene: scene) }
