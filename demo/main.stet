// Pools reports from three leagues. Ann marks high and Bo marks low. Only Ann rated Kai and only Bo
// rated Lou, so Kai looks the better player until the two scouts are corrected.
import calibrator { Calibration, Form, Fraction, Pool }

type Scouting = Int where 20 <= it <= 80
type OutOfTen = F64 where 1.0 <= it <= 10.0
type Percent = Int where 0 <= it <= 100

data ProForm { pace: Scouting, passing: Scouting }
data YouthForm { pace: Percent, passing: Percent? = none }

data CollegeForm { speed: OutOfTen, passing: OutOfTen, remarks: Text = "" }

CollegeForm is Form {
  speed as "pace"
  skip remarks
}

data TryoutForm { pace: Percent, grit: Int }

fn file(edit pool: Pool, scout_name: Str, player_name: Str, form: any Form) {
  scout = pool.find_or_add_scout(scout_name)
  player = pool.find_or_add_player(player_name)
  _ = pool.add_report(scout, player, form) catch refusal {
    Console.print("Refused {scout_name}'s report on {player_name}: {refusal}")
  }
}

fn short(number: Fraction) -> Text { F64(number).to_fixed(2) }

fn print(calibration: Calibration) {
  Console.print("\nScouts")
  for name, scout in calibration.scouts {
    Console.print(
      "  {name.pad_end(3)}  weight {short(scout.weight)}  leniency {short(scout.leniency)}"
    )
  }

  Console.print("\nPlayers, raw -> corrected")
  for name, fields in calibration.players {
    grades = fields.map((field, grade) => "{field} {short(grade.raw)} -> {short(grade.corrected)}")
    Console.print("  {name}  {grades.join("  ")}")
  }
}

fn main() {
  var pool = Pool.new()
  file(edit pool, "Ann", "Kai", ProForm { pace: 65, passing: 60 })
  file(edit pool, "Ann", "Max", ProForm { pace: 75, passing: 70 })
  file(edit pool, "Ann", "Noa", ProForm { pace: 60, passing: 65 })
  file(edit pool, "Bo", "Lou", CollegeForm { speed: 7.0, passing: 6.5, remarks: "Reads play well" })
  file(edit pool, "Bo", "Max", CollegeForm { speed: 6.0, passing: 5.5 })
  file(edit pool, "Bo", "Noa", CollegeForm { speed: 3.5, passing: 4.0 })
  file(edit pool, "Cy", "Noa", YouthForm { pace: 50 })
  file(edit pool, "Cy", "Kai", TryoutForm { pace: 70, grit: 4 })
  print(pool.calibrate(prior_reports: 2))
}
