// When the plan is saved, and what happens if the disk or the folder gets in the way.
import io
import server/scenarios { HostProcess, main_host, read_file, write_file }
import ./machine {
  every_file, lists_text, open_and_quit, plan_text, press, press_and_wait, quit, quit_unsaved,
  rename, saved_plan, screen_of, start, two_core_packs, wait_for_save, without_spaces,
  write_delivery,
}
import ./main { with_delivery }
import ./picker
import ./picking
import ./samples { demo_files, parcel_files, small_chain, small_figures, small_files }
import ./saved

const plan_changed = "Not saved: something else has changed plan.json. Move it away to save."

fn has_small_packs(text: Str, count: Int) -> Bool {
  without_spaces(text)
    .contains(`"packs":[{"shop":"HighStreet","pack":"Small","count":` + "{count}}]")
}

// Opens the folder, and counts the packs that its lists then have.
fn packs_on_opening() -> Int {
  open_and_quit()
  lines = lists_text().lines()
  lines.filter(line => line.contains("sealed")).sum(line => line.words().get(2)?.to_int() else 0)
}

fn check_plan(text: Str, screen: Str) {
  (current, _) = saved.decode(small_chain(), text)
  expect picker.carry_out(small_figures, picking.lists(current))
    == picker.read_grid(small_figures, screen)
}

fn check_printed_lists(process: HostProcess) {
  expect picker.carry_out(small_figures, lists_text())
    == picker.read_grid(small_figures, screen_of(process))
}

// What's saved

test "the saved lists move what's on the screen, and the input files stay as they were"
    with scenarios {
  with_delivery(() => {
    process = start()
    for keys in ["j3l1k", "A", "u", "ssss", "x", "u"] {
      press_and_wait(process, keys)
      check_printed_lists(process)
    }

    files = small_files()
    expect read_file("d/delivery.csv") == files.delivery and read_file("d/stock.csv") == files.stock
    expect read_file("d/display.csv") == files.display and read_file("d/sales.csv") == files.sales
  })
}

test "a new length of season is saved, even if nothing else has changed" with scenarios {
  with_delivery(() => {
    process = start()
    wait_for_save()
    expect saved_plan().contains(`"season_weeks":8`)
    process.type_text(">")
    quit(process)
    expect saved_plan().contains(`"season_weeks":9`)
  })
}

test "a new minimum parcel is saved, even if nothing else has changed" with scenarios {
  with_delivery(parcel_files(), () => {
    process = start()
    wait_for_save()
    press(process, "]]]]", "nothing to suggest")
    quit(process)
    press(start(), "", "0 parcels, minimum 5")
  })
}

// A disk that fails

test "a change survives a power cut a moment later" with scenarios {
  with_delivery(() => {
    process = start()
    press(process, "++", "5 5.0")
    wait_for_save()
    main_host().power_loss()
    expect saved_plan().contains(two_core_packs)
  })
}

test "a full disk is reported until a save works" with scenarios {
  with_delivery(() => {
    process = start()
    main_host().edit_disk(disk => disk.free_bytes = 0)
    press(process, "++", "Not saved")
    main_host().edit_disk(disk => disk.free_bytes = 1_000_000)
    press(process, "", "q quit")
    expect saved_plan().contains(two_core_packs)
  })
}

test "a full disk doesn't spoil quitting if the plan is saved already" with scenarios {
  with_delivery(() => {
    process = start()
    press_and_wait(process, "++")
    main_host().edit_disk(disk => disk.free_bytes = 0)
    quit(process)
    expect saved_plan().contains(two_core_packs)
  })
}

test "a plan that can't be saved is printed at the end" with scenarios {
  with_delivery(() => {
    process = start()
    main_host().edit_disk(disk => disk.free_bytes = 0)
    process.type_text("++")
    expect without_spaces(quit_unsaved(process)).contains(two_core_packs)
  })
}

test "whatever fails during a save, the next run has the old plan or the new, and lists to match"
    with scenarios {
  with_delivery(() => {
    open_and_quit("+")

    second = start()
    exit_code = simulate(() => {
      second.type_text("+q")
      second.wait_for_exit(1m)
    })

    main_host().power_loss()
    third = start()
    wait_for_save()
    packs = picker.read_grid(small_figures, screen_of(third)).at("Leeds", "Core").given
    expect packs == 2 or (packs == 1 and exit_code != 0)
    check_printed_lists(third)
  })
}

// A folder that changes while it's open

test "a copy that's left open writes nothing in the folder that takes its folder's name"
    with scenarios {
  is_planned = each(true, false)
  with_delivery(demo_files(), () => {
    first = start()
    press_and_wait(first, "+")
    rename("d", "old")
    write_delivery(demo_files())
    if is_planned { open_and_quit("A") }

    before = every_file()
    press(first, "+", "Not saved: the folder has been moved or replaced")
    expect has_small_packs(quit_unsaved(first), 2)
    expect every_file() == before and before.has("d/plan.json") == is_planned
  })
}

test "saving resumes when the folder gets its name back" with scenarios {
  with_delivery(demo_files(), () => {
    process = start()
    press_and_wait(process, "+")
    rename("d", "old")
    press(process, "+", "Not saved: the folder has been moved or replaced")
    rename("old", "d")
    press(process, "", "q quit")
    quit(process)
    expect has_small_packs(saved_plan(), 2)
    expect lists_text().contains("2 Small packs")
  })
}

test "quitting keeps the plan, though plan.json was cut short or removed after the last save"
    with scenarios {
  is_cut = each(true, false)
  with_delivery(demo_files(), () => {
    process = start()
    press_and_wait(process, "A")
    if is_cut {
      stump: Text = plan_text()[..100]
      write_file("d/plan.json", stump)
      printed = quit_unsaved(process)
      expect read_file("d/plan.json") == stump
      write_file("d/plan.json", printed)
    } else {
      scenarios.remove_file("d/plan.json")
      quit(process)
    }

    expect packs_on_opening() == 19
  })
}

test "after a signal, a plan that can't be saved is printed, and the signal ends the program"
    with scenarios {
  with_delivery(demo_files(), () => {
    process = start()
    press_and_wait(process, "+")
    stump: Text = plan_text()[..100]
    write_file("d/plan.json", stump)
    process.signal(:term)
    expect process.wait_for_exit(10s) == 128 + 15
    expect has_small_packs(process.terminal_output(), 1) and plan_text() == stump
  })
}

test "a backup that's put back is left alone, and saving resumes if it's removed" with scenarios {
  is_removed = each(false, true)
  with_delivery(demo_files(), () => {
    open_and_quit("A")
    rename("d/plan.json", "backup")

    process = start()
    wait_for_save()
    rename("backup", "d/plan.json")
    before = every_file()
    press(process, "+", plan_changed)
    if is_removed {
      scenarios.remove_file("d/plan.json")
      press(process, "", "q quit")
      expect has_small_packs(saved_plan(), 1)
    } else {
      expect has_small_packs(quit_unsaved(process), 1)
      expect every_file() == before and packs_on_opening() == 19
    }
  })
}

test "a new plan.json with the same bytes doesn't stop a save" with scenarios {
  with_delivery(demo_files(), () => {
    process = start()
    press_and_wait(process, "+")
    write_file("same", plan_text())
    rename("same", "d/plan.json")
    press_and_wait(process, "+")
    expect has_small_packs(saved_plan(), 2) and not process.terminal_output().contains("Not saved")
    quit(process)
  })
}

// Random sessions in such a folder

// What may happen while a copy is open. `next_delivery` has a second copy plan in a new folder.
type Event =
  | accept
  | undo
  | move_away
  | next_delivery
  | move_back
  | cut_plan
  | remove_plan
  | restore_first_save
  | restore_last_save

// What someone who watches one copy and its folder knows.
data Watcher { saves: List<Text>, is_away: Bool = false, is_behind: Bool = false }

fn Watcher.last_save(self) -> Text { @saves[@saves.size - 1] }

fn Watcher.may_save(self) -> Bool {
  found = read_file("d/plan.json")
  not @is_away and (found is none or found == @last_save())
}

// Returns the keys to press, if the event is one.
fn Watcher.bring_about(edit self, event: Event) -> Str {
  path = if @is_away { "old/plan.json" } else { "d/plan.json" }
  match event {
    :accept => return "a"
    :undo => return "u"
    :move_away | :next_delivery => if not @is_away {
      rename("d", "old")
      @is_away = true
    }
    :move_back => if @is_away {
      main_host().run_function(() => io.remove_tree("d"))
      rename("old", "d")
      @is_away = false
    }
    :cut_plan => write_file(path, @last_save()[..100])
    :remove_plan => if read_file(path) is not none { scenarios.remove_file(path) }
    :restore_first_save => write_file(path, @saves[0])
    :restore_last_save => write_file(path, @last_save())
  }

  if event is :next_delivery {
    write_delivery(demo_files())
    open_and_quit("a")
  }

  ""
}

test "a copy saves what's on its screen, or else says so and touches nothing" (events: [Event; 12])
    with scenarios {
  set_time_limit(120s)
  with_delivery(() => {
    process = start()
    press_and_wait(process, "a")
    var watcher = Watcher { saves: [plan_text()] }
    for event in events {
      keys = watcher.bring_about(event)
      (files, grid) = (every_file(), picker.read_grid(small_figures, screen_of(process)))
      may_save = watcher.may_save()
      press_and_wait(process, keys)
      screen = screen_of(process)
      if picker.read_grid(small_figures, screen) != grid { watcher.is_behind = true }

      if not may_save {
        expect every_file() == files
      } else if watcher.is_behind {
        check_plan(plan_text(), screen)
        check_printed_lists(process)
        watcher.saves.push(plan_text())
        watcher.is_behind = false
      }

      expect screen.contains("Not saved") == watcher.is_behind
    }

    (files, screen) = (every_file(), screen_of(process))
    if watcher.may_save() {
      quit(process)
      check_plan(plan_text(), screen)
    } else {
      check_plan(quit_unsaved(process), screen)
      expect every_file() == files
    }
  })
}
