// The state of the interface, and what the user can do to it.
import ./program { Program }
import ./timeline { Timeline }
import ./warnings { Limits }
import ./window { Reach }

pub type App { pub readonly file_name: Text, pub timeline: Timeline, pub readonly reach: Reach }

pub fn App.new(file_name: Str, take whole: Program, limits: Limits) -> App {
  App { file_name, reach: Reach.of(whole), timeline: Timeline.new(whole, limits) }
}
