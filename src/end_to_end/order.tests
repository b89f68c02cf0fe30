// The order in which backups are listed, whatever has happened to their recipes.
import random
import server/scenarios { CommandResult, run_command, write_file }
import ./commands { back_up, forget, listed_names }
import ./machine { contents_of, damage }
import ./scenes { letters, with_backups, with_store }

test "list shows the backups in the order that they were made" with scenarios {
  text = letters(1, 3000)
  with_store(() => {
    _ = back_up("thursday", text)
    _ = back_up("friday --cap 0", text)
    expect run_command("list store") == CommandResult {
      stdout: """
        name      bytes    new  stored again  cap
        thursday  3,000  3,000             0   32
        friday    3,000      0         3,000    0

        """,
    }
  })
}

test "a backup that's made while a recipe is damaged is still the newest once that's put back"
    with scenarios {
  with_backups("mon tue wed", () => {
    original = contents_of("store/backups/wed")
    damage("store/backups/wed", original.size - 1, true)
    _ = back_up("thu", "thu")
    write_file("store/backups/wed", original)
    expect listed_names() == "mon tue wed thu"
    expect run_command("forget store --keep-last 1") == CommandResult { stdout: "mon\ntue\nwed\n" }
  })
}

// Picks one of the backups that are left, counting back from the newest.
type Position = Int where 0 <= it <= 3
type RecipeStep = back_up | forget(Position) | cut(Position) | empty(Position) | put_back(Position)
type RecipeSteps = List<RecipeStep> where it.size <= 16

fn check_order_after(steps: [RecipeStep]) {
  with_store(() => {
    var made = List<(Text, List<u8>)>()
    for number, step in steps {
      back = match step {
        :back_up => {
          name = "{99 - number}"  // So no tie is broken the right way by chance.
          _ = back_up(name, "same")
          made.push((name, contents_of("store/backups/{name}")))
          continue
        }
        :forget(picked) | :cut(picked) | :empty(picked) | :put_back(picked) => picked
      }

      (name, original) = copy made.get(made.size - 1 - back) else continue
      match step {
        :forget(_) => forget(made.remove(made.size - 1 - back).0)
        :cut(_) => write_file("store/backups/{name}", original[..original.size - 1])
        :empty(_) => write_file("store/backups/{name}", "")
        else => write_file("store/backups/{name}", original)
      }
    }

    for (name, original) in made { write_file("store/backups/{name}", original) }
    names = made.map(((name, _)) => copy name)
    expect listed_names() == names.join(" ")
    forget("--keep-last 1")
    expect listed_names() == (names.last() else "")
  })
}

test "whichever recipes are damaged and put back, backups are listed as they were made" (
  steps: RecipeSteps,
) with scenarios {
  set_time_limit(120s)
  check_order_after(steps)
}

// Generated steps seldom make enough backups to leave gaps below a damaged one.
test "backups are listed as they were made after long runs of damage" with scenarios {
  set_time_limit(120s)
  var rng = random.new(each(0..12))
  check_order_after(List.filled_by(40, _ => match rng.below(8) {
    0 => RecipeStep.forget(rng.below(4))
    1 => RecipeStep.cut(rng.below(2))
    2 => RecipeStep.empty(rng.below(2))
    3 | 4 => RecipeStep.put_back(rng.below(4))
    else => RecipeStep.back_up
  }))
}

// Makes a backup while these recipes are empty, and then puts them back.
fn back_up_beside_damage(name: Str, damaged: Str) {
  originals =
    damaged.words().map(one => ("store/backups/{one}", contents_of("store/backups/{one}")))
  for (path, _) in originals { write_file(path, "") }
  _ = back_up(name, name)
  for (path, original) in originals { write_file(path, original) }
}

test "the order survives a clock that's set back, while the last jump's recipe can be read"
    with scenarios {
  with_backups("z y", () => {
    scenarios.move_clock(-24h * 365)
    back_up_beside_damage("x", damaged: "z y")
    for name in ["w", "v"] { _ = back_up(name, name) }
    scenarios.move_clock(-24h * 365)
    back_up_beside_damage("u", damaged: "w v")
    expect listed_names() == "z y x w v u"
  })
}
