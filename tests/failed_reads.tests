// The chip fails one read, at each point of a call in turn.

import ../flash { Fault, Flash }
import ../ram_flash { RamFlash }
import ../tinyfs { WearLimit }
import ./helpers { long, pattern }
import ./model { Action }
import ./trial { Trial, geometry, nested, sample, until_due }

// Passes calls on to the chip, but fails one read.
type Glitch { reads_before_it: Int }

Glitch is Flash {
  forward program, erase

  fn read(edit self, block: u32, offset: Size, edit into: [u8]) fails Fault {
    @reads_before_it -= 1
    if @reads_before_it == -1 { fail Fault {} }
    Flash.read(block, offset, edit into)
  }
}

fn survives_every_failed_read(setup: [Action], action: Action, limit: WearLimit = 100) {
  var reads = 0
  loop {
    with Flash = RamFlash.new(geometry) {
      var trial = Trial.new(geometry, limit)
      expect (setup + [Action.remount]).all(each => trial.step(each))
      if with Flash = Glitch { reads_before_it: reads } { trial.step(action) } { break }

      expect trial.rig.attempt(:save("/other", [1])) == :refused(:flash_failed)
      trial.recover(action)
      trial.rig.expect_all_space_back()
    }

    reads += 1
  }

  expect reads > 0
}

test "a read that fails does no more harm than a cut" {
  action =
    each(Action.save("/{long}", pattern(700)), :rename("/d", "/e/empty"), :remove("/d/{long}"))
  survives_every_failed_read(sample, action)
}

test "a read that fails during a move does no more harm than a cut" {
  set_time_limit(120s)
  path = each("/boots", "/a/b/boots")
  survives_every_failed_read(until_due(nested, path), :save(path, [4]), limit: 4)
}
