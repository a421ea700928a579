// When a sheet is called already cut, and when it mustn't be.
import file_details
import io
import server/scenarios { CommandResult, run_command, write_file }
import ./helpers {
  already_cut, cut_sample, entries_in, expect_refusal, inodes, on_machine, with_sample, write_sheet,
}

test "cutting a sheet a second time does nothing" with scenarios {
  with_sample(() => {
    expect run_command(cut_sample).exit_code == 0
    before = inodes(".")
    expect run_command(cut_sample) == CommandResult { stdout: already_cut }
    expect inodes(".") == before
  })
}

test "with --from and --into swapped, an uncut sheet isn't called cut" with scenarios {
  with_sample(() => {
    expect_refusal("--layout layout.json --from panels --into sheets G1", "no such file or folder")
  })
}

test "a sheet that no station has written to yet isn't called cut" with scenarios {
  with_sample(() => {
    on_machine(() => {
      for folder in ["sheets/G2/aoi", "panels/G2", "panels/G1"] {
        io.Folder.open_to_edit(".").make_folders(folder)
      }
    })

    (name, folders) =
      each(("G2", "--from sheets --into panels"), ("G1", "--from panels --into sheets"))
    before = entries_in(".")
    expect_refusal("--layout layout.json {folders} {name}", "cutsheet: {name}: ")
    expect entries_in(".") == before
  })
}

// What's in --from of a sheet that has no glass.json. A linked file is also in its folder
// in --into.
type Remains = nothing | empty_folder | empty_subfolders | linked_file

fn Remains.make(self, name: Str, into: Str) {
  top = io.Folder.open_to_edit(".")
  match self {
    :nothing => {}
    :empty_folder => top.make_folders("sheets/{name}")
    :empty_subfolders => top.make_folders("sheets/{name}/aoi/close")
    :linked_file => {
      for folder in ["sheets/{name}", "{into}/{name}/backup"] { top.make_folders(folder) }
      top.save("sheets/{name}/late.log", "late")
      file_details.make_hard_link_in(top, "sheets/{name}/late.log", "{into}/{name}/backup/late.log")
    }
  }
}

test "whatever is left of a sheet, it's already cut just if --into has something that was cut from it"
    with scenarios {
  with_sample(() => {
    expect run_command(cut_sample).exit_code == 0
    write_file("other/G1/notes/today.txt", "")
    shipped = each("G1-A", "offcuts")
    on_machine(() => {
      io.make_folders("empty/G1")
      io.make_folders("misnamed/G2")
      io.rename("panels/G1/{shipped}", "misnamed/G2/{shipped}")
    })

    into = each("panels", "panels/G1", "panels/G1/G1-B/cut-from", "other", "empty", "misnamed")
    name = each("G1", "G1-B", "G2")
    remains = each(Remains.all)
    on_machine(() => remains.make(name, into))

    before = entries_in("sheets")
    outcome = run_command("--layout layout.json --from sheets --into {into} {name}")
    is_cut = into == "panels" and name == "G1"
    expect outcome.exit_code == if is_cut { 0 } else { 1 }
    expect outcome.stdout == if is_cut { already_cut } else { "" }
    expect entries_in("sheets") == if is_cut { [] } else { before }
  })
}

test "another sheet of the same name is refused" with scenarios {
  with_sample(() => {
    expect run_command(cut_sample).exit_code == 0
    write_file("sheets/G1/route.log", "route.log")
    expect_refusal(cut_sample, "it has no new home")
    write_sheet("sheets/G1")
    expect_refusal(cut_sample, "it doesn't match this sheet and layout")
  })
}
