// Runs the real main on a simulated machine, beside the example mast.
import server/scenarios { read_file }
import ./consoles
import ./main
import ./samples { mast }

pub fn with_mast(scene: fn()) {
  scenarios.run(
    main.main,
    autostart: false,
    files: [("mast.cfg", mast)],
    other_programs: name => consoles.run(name),
    scene,
  )
}

pub fn unit_listing() -> Text { read_file("mast.cfg") else panic("the unit has its file") }

pub fn has_saved_trial() -> Bool { read_file("state/trial.json") is not none }

pub fn was_logged(text: Str) -> Bool { read_file("state/log") is some(log) and log.contains(text) }
