// Compares the commands with a slow model, which is written from the rules and not from the code.
import random
import server/scenarios { CommandResult, read_file, remove_file, run_command, write_file }
import ../main { with_tool }
import ./commands {
  PruneFigures, RestoreFigures, back_up, figure, forget, pruned, restore_figures, resumed,
}
import ./machine { block_start, container_names, contents_of }
import ./scenes { Cap }

// A chunk is a letter, and a container is a list of them, which is empty once it has been removed.
type Letter = Int where 0 <= it < 16
type Letters = List<Letter> where it.size <= 14
type Percent = Int where 0 <= it <= 100

// Each night backs up some letters, forgets the backups that it picks, and may prune.
data Night { letters: Letters, cap: Cap, forgets: [Bool; 4], min_unused: Percent? }
type Nights = List<Night> where it.size <= 8

data ModelBackup { name: Text, text: Text, copies: List<(Int, u8)> }
type Model { containers: List<List<u8>> = [], backups: List<ModelBackup> = [] }

fn Model.holder(self, letter: u8) -> Int? { @containers.find_last_where(held => held.has(letter)) }

// Returns the bytes that were new, and those that were stored again.
fn Model.back_up(edit self, name: Str, text: Str, cap: Int) -> List<Int> {
  old_count = @containers.size
  distinct = Set.of(text.bytes).keys()
  supplies = List.filled_by(old_count, at => (distinct.count(letter => @holder(letter) == at), at))
  var fresh = 0, stored_again = 0
  for letter in distinct {
    match @holder(letter) {
      none => fresh += 1
      some(at) if supplies.count(other => other > supplies[at]) >= cap => stored_again += 1
      else => continue
    }

    if (fresh + stored_again) % 6 == 1 { @containers.push([]) }
    @containers[@containers.size - 1].push(letter)
  }

  copies = text.bytes.map(letter => (@holder(letter) else panic("it was just stored"), letter))
  @backups.push(ModelBackup { name, text, copies })
  [fresh, stored_again]
}

fn Model.prune(edit self, min_unused: Int) -> PruneFigures {
  var in_use = 0, freed = 0, still_unused = 0, removed = 0, rewritten = 0
  for at in 0..@containers.size {
    held = copy @containers[at]
    used = held.filter(letter => @backups.any(backup => backup.copies.has((at, letter))))
    unused = held.size - used.size
    in_use += used.size
    if unused > 0 and 100 * unused / held.size >= min_unused {
      if used.is_empty() { removed += 1 } else { rewritten += 1 }
      freed += unused
      @containers[at] = used
    } else {
      still_unused += unused
    }
  }

  PruneFigures { in_use, freed, still_unused, removed, rewritten }
}

// The chunks that each container's file holds, oldest first.
fn stored_chunks() -> List<List<u8>> {
  container_names().words().map(name => {
    contents = contents_of("store/containers/{name}")
    copy contents[..block_start(contents, 1)]
  })
}

fn checked_cost(backup: ModelBackup) -> RestoreFigures {
  result = run_command("restore store {backup.name} --window 3")
  expect result.exit_code == 0 and result.stdout == backup.text
  restore_figures(result)
}

// Resumes a backup after its first `size` bytes, while the containers that supply none of the rest
// are missing.
fn Model.check_resume(self, backup: ModelBackup, size: Size) {
  needed = Set.of(backup.copies[size..].map(((at, _)) => at))
  stored = List.filled_by(@containers.size, at => at).filter(at => not @containers[at].is_empty())
  var hidden = Map<Text, List<u8>>()
  for position, name in container_names().words().list() {
    path = "store/containers/{name}"
    if not needed.has(stored[position]) { hidden[path] = contents_of(path) }
  }

  for path, _ in hidden { remove_file(path) }
  write_file("out", backup.text[..size])
  cost = resumed("{backup.name} -o out --window 3")
  expect read_file("out") == backup.text
  expect cost.bytes_restored == backup.text.size - size and cost.containers == needed.size
  for path, contents in hidden { write_file(path, contents) }
}

fn compare_with_model(nights: [Night]) {
  with_tool(() => {
    expect run_command("init store --chunk-size 1 --container-size 6") == CommandResult {}
    var model = Model {}, first_costs = Map<Text, RestoreFigures>()
    for number, night in nights {
      text = night.letters.map(letter => "abcdefghijklmnop"[letter..letter + 1]).join("")
      printed = back_up("{number} --cap {night.cap}", text)
      expect [figure(printed, "new"), figure(printed, "stored again")]
        == model.back_up("{number}", text, night.cap)
      first_costs["{number}"] = checked_cost(model.backups[model.backups.size - 1])

      for at in reverse 0..min(model.backups.size, 4) {
        if night.forgets[at] { forget(model.backups.remove(at).name) }
      }

      if night.min_unused is some(percent) {
        expect pruned("--min-unused {percent}") == model.prune(percent)
      }

      expect stored_chunks() == model.containers.filter(held => not held.is_empty())
      rewritten = container_names().count(".pruned")
      for backup in model.backups {
        (cost, first) = (checked_cost(backup), first_costs[backup.name])
        expect cost.containers == first.containers
        expect cost.reads <= first.reads + min(cost.containers, rewritten)
      }
    }

    for backup in model.backups {
      for size in 0..=backup.text.size { model.check_resume(backup, size) }
    }
  })
}

test "backups, forgets, prunes and resumes do what a simple model does" (nights: Nights)
    with scenarios {
  set_time_limit(120s)
  compare_with_model(nights)
}

// Generated nights are mostly short, and seldom leave a container with several gaps.
test "busy nights do what a simple model does" with scenarios {
  set_time_limit(120s)
  var rng = random.new(each(0..8))
  compare_with_model(List.filled_by(10, _ => Night {
    letters: List.filled_by(14, _ => Letter(rng.below(16))),
    cap: rng.below(4),
    forgets: [rng.below(3) > 0, rng.below(3) == 0, false, false],
    min_unused: rng.below(60),
  }))
}
