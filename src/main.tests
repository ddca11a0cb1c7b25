// These tests run the real main on a simulated machine.
import server/scenarios { run_command }

fn with_tool(scene: fn()) { scenarios.run(main, autostart: false, scene) }

test "the menu lists the dishes by course" with scenarios {
  with_tool(() => {
    listed = run_command("menu")
    expect listed.exit_code == 0
    expect listed.stdout.starts_with("Fish\n  Boiled sole\n")
  })
}
