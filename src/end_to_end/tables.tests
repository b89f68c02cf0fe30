// Which of a container's tables each command accepts. src/tables.stet says why they differ.
import bytes
import server/scenarios { remove_file, run_command, write_file }
import ../block
import ../container { Location }
import ./commands { back_up, figure, refusal }
import ./scenes { with_tiny_store }

// What can be wrong with a container that holds abcd. The first two columns say whether a backup
// takes its table, and whether a restore of a rewritten file does. The others are what a prune says
// of a plain file and of a rewritten one.
table Flaw     | backup: Bool | restore: Bool | plain: Str     | rewritten: Str {
  no_flaw      | true         | true          | ""             | ""
  bad_checksum | false        | false         | "damaged"      | "damaged"
  not_a_table  | false        | false         | "damaged"      | "damaged"
  out_of_order | false        | false         | "damaged"      | "damaged"
  misnumbered  | false        | false         | "wrong number" | "wrong number"
  padded       | true         | true          | "damaged"      | "damaged"
  has_a_gap    | true         | true          | "damaged"      | ""
}

fn location_of(letter: Str, offset: Size, id: Size = 1) -> Location {
  Location { container: id, offset, size: 1, fingerprint: container.fingerprint_of(letter) }
}

// The flaws are all in d, which no backup needs.
fn Flaw.contents(self) -> List<u8> {
  last = match self {
    :out_of_order => location_of("d", 2)
    :misnumbered => location_of("d", 3, id: 2)
    :has_a_gap => location_of("d", 4)
    else => location_of("d", 3)
  }

  listed: List<Location> = [location_of("a", 0), location_of("b", 1), location_of("c", 2), last]
  var contents = concat([if self is :padded { "abcd-" } else { "abcd" }])
  block.append(
    edit contents,
    if self is :not_a_table { concat(["junk"]) } else { bytes.encode(listed) },
  )
  if self is :bad_checksum { contents[contents.size - 1] ^= 1 }
  contents
}

test "each command accepts the tables that it can rely on, and no others" with scenarios {
  (flaw, is_rewritten) = (each(Flaw.all), each(false, true))
  path = "store/containers/00000001"
  with_tiny_store(() => {
    _ = back_up("mon", "abc")
    remove_file(path)
    write_file(if is_rewritten { "{path}.pruned" } else { path }, flaw.contents())

    // A restore doesn't read a plain file's table.
    restore = run_command("restore store mon")
    if flaw.restore or not is_rewritten {
      expect restore.exit_code == 0 and restore.stdout == "abc"
    } else {
      expect restore == refusal("container 00000001 is damaged")
    }

    complaint = if is_rewritten { flaw.rewritten } else { flaw.plain }
    prune = run_command("prune store --dry-run")
    expect prune.exit_code == u8(Int(not complaint.is_empty())) and prune.stderr.contains(complaint)

    backup = run_command("backup store tue", input: "abc")
    expect backup.exit_code == 0 and backup.stderr.contains("is damaged") == not flaw.backup
    expect figure(backup.stdout, "shared") == if flaw.backup { 3 } else { 0 }
  })
}
