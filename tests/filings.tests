// Generated reports on the three sample forms, for model.tests and properties.tests.
import calibrator { BadField, BadReport, Pool, ReportId }
import ./samples { College, OutOfTen, Percent, Pro, Scouting, Youth, file }
import ./steps { Fileable }

// With so few names, steps often meet the same scout or player.
pub type Scout = ann | bo | cy
pub type Player = kai | lou | max

pub type Filled = pro(Scouting, Scouting) | college(OutOfTen, OutOfTen) | youth(Percent, Percent?)

pub Filled is Fileable {
  fn file_in(self, edit pool: Pool, scout: Str, player: Str) -> ReportId
      fails BadField | BadReport {
    match self {
      :pro(pace, passing) => file(edit pool, scout, player, Pro { pace, passing })
      :college(pace, vision) => file(edit pool, scout, player, College { pace, vision })
      :youth(passing, vision) => file(edit pool, scout, player, Youth { passing, vision })
    }
  }
}

pub type Filing = steps.Filing<Scout, Player, Filled>
pub type Step = steps.Step<Scout, Player, Filled>
pub type Run = steps.Run<Scout, Player, Filled>
