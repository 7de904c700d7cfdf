# Confirm It or Lose It

`trial` lets several engineers make trial changes to one configuration file at once, on Linux. A trial that isn't confirmed in time is undone, along with the later changes that relied on it, and nothing else. Build it with `stet release -o out/trial`, and put it on your PATH.

## Using it
Run it in the folder that has the file `config`, whose lines are `name = value`.

    printf 'interface eth0 mtu = 1500\nneighbor east import = PEERS\n' > config
    trial start --for 5s 'prefix-list CUSTOMERS = 203.0.113.0/24'
    trial start 'neighbor east import = CUSTOMERS'   # relies on 1, which introduced CUSTOMERS
    trial start 'interface eth0 mtu = 9000'          # unrelated
    trial confirm 2                                  # held, since 1 isn't confirmed
    sleep 6                                          # 1 expires, and takes 2 with it
    trial status                                     # Undone at …: 1, 2. Survived: 3.
    trial confirm 3                                  # permanent

| Command | What it does |
|-|-|
| `start EDIT...` | Applies the edits, each `NAME = VALUE` or `no NAME`. `--for` sets the time to confirm, which is 10m by default. `--dry-run` only shows what it would rely on |
| `confirm N` | Exits with 0 if the change is now permanent, with 3 if it's *held* until what it relies on is permanent, and with 4 if it's too late. If it's kept, it also names each setting that a later change has since altered |
| `undo N` | Undoes it now, with all that relies on it |
| `status`, `log` | Show what's pending and the latest rollback, or everything |

Any command exits with 1 if it's refused or fails, and with 2 for a wrong option.

Each trial leaves a watcher process, which holds a lock on `.trial-watcher-N` and outlives your connection. Every command also undoes what has expired and replaces dead watchers, so run `trial status` at boot, and from cron if logging out kills your processes. Everyone has to work on the same machine. To share the folder, make it and `config` writable by your group. `.trial-ledger` gets the same permissions as `config`. Commands take turns by a lock on `.trial-lock`, which is empty and readable by all. Expiry waits for whoever has that, even a command that's been stopped by SIGSTOP. Nothing is reloaded for you: whatever uses `config` has to notice when it's replaced.

Upgrade when nothing is on trial. A new build reads an older ledger, but an older build refuses one that a new build has saved, and so do its watchers. If any are running, kill them and run `trial status`.

## What relies on what
A change relies on a pending one if it:
- changes the same setting;
- uses a name or a value that the other introduced, as `port 1 vlan = 300` uses `vlan 300 name = blue`;
- uses one that the other gave up, such as an address that would be taken back;
- removes a name or an address that the other stopped using, and would use again if it were undone; or
- leaves a name in use that only the other keeps defined, as when one trial adds `prefix-list X seq 20` and the next removes `seq 10`.

Descriptions, plain words such as `true` and `deny`, and a new number given to the same property (`mtu = 9000` on two interfaces) don't count. This goes by words, so it can be wrong either way. `start` prints what it found. Pass `--ignore WORD` for a coincidence, or `--needs N` for what words don't show, such as a next hop inside a new subnet, or a new list whose name something else already has. An IP address is defined by a setting whose name ends in the word `address`. An IPv4 address is also used, though not introduced, where it has a port (`192.0.2.9:514`) or is a URL's host (`tftp://192.0.2.9/boot`). Other values have no line that defines them, so a value only counts as introduced or given up if no other setting has it.

You can still edit `config` by hand. An edit that relies on a trial is held, and any other is permanent. An editor that saves an out-of-date copy brings back whatever was in it, even an undone trial. It also wipes out any newer trial, and `confirm` then adds a line such as `But change 2 has since set interface eth0 mtu = 1500.` So edit under the folder's lock:

    flock . sed -i 's/9000/9100/' config
    trial status

Run `trial status` after each save. Nothing watches the file, so an edit is only found when a command or a watcher next takes its turn, and all the saves since the last turn count as one. If you save a setting twice and the second value relies on a trial, an undo then goes back to before both, and you lose the first as well.

An undo gives a setting back the lines that it had before, so a line that was appended for it goes too, even one that's ignored.

An editor that hangs with that lock, or a program that keeps `config` open for writing, is only waited for 5 s. No trial can start meanwhile, but expiry, `undo` and `confirm` go ahead. If it later saves an undone trial back, that's undone again. What it writes to the file that was replaced is kept in `.trial-displaced-N`, and a watcher carries it over once that's closed. Settings that it hasn't written yet only count as removed if it closes the file without them.

Linux only tells a file's owner, or root, that it's open for writing, and tells nobody on NFS. So on a shared folder a writer can go unseen. Its half-written file can then be taken for an edit, and it loses what it writes after the file is replaced, as it does on any disk that can't swap two files. There, write a new file and rename it to `config` under the lock.

## What's proved
These are proved of the ledger, given which changes rely on which:
- A rollback undoes exactly the trials that are overdue or canceled, and all that relies on them.
- The settings that they changed go back to what they were before the earliest of them. No other setting changes, and undoing a change never disturbs a setting of a later one that survives.
- No change is permanent unless all that it relies on is, and none stays held once that's so.
- A change relies on every pending earlier change to the same setting.
- A late confirmation loses. One in time wins, unless the change, or something that it relies on, has been undone first. The outcome that `confirm` gives is the change's real one, and permanent and undone are both final.
- When `confirm` answers permanent or held, its answer has a line for each of the change's settings that the ledger no longer has as the change left it. What that line says, and that other settings get none, is only tested.
- `confirm` confirms nobody else's trial, and only undoes what's overdue or relies on an undone change.
- Until the machine restarts, a deadline passes after just the time asked for, whatever the date is set to.
- A rollback is recorded just when something is undone. Its record has exactly the changes that went, and as survivors those that are still pending, or are permanent and later than one that went.
- `undo` is refused only for a change that's permanent or doesn't exist, and then changes nothing. Otherwise the change is undone, and no other is touched unless it's overdue or relies on an undone one. If the change was pending, the rollback that `undo` picks to report is the one that it made.
- Once its edits have been read and accepted, `start` is refused only if `--needs` names a change that's undone or doesn't exist. Otherwise it adds one trial, with those values and the time asked for. That relies on exactly the changes that were found and the pending ones that `--needs` names.

These are proved of a turn at the folder:
- A new trial is saved only after the call that starts its watcher has succeeded.
- A command only runs on a ledger that has no overdue trial, as of the time that the turn goes by.

The proofs stop at the ledger and at each command's outcome. They don't cover the text that's printed or the files that are saved. Two things are checked at run time: a ledger that's read has to keep the rules above on what's permanent, held, undone and relied on, and a new change may only rely on pending ones.

## What's only tested
- **Finding reliance, and splitting edits by hand.** Besides examples, the tests draw histories of trials, edits by hand, confirmations and undos, for three kinds of name and two lists with the same entry numbers. They undo every combination of the latest pending changes, and check that what survives has each name that it uses. They also check that changes to different names stay apart, that an undone value leaves no copy, and that an undo never puts an address on two interfaces, or leaves a route or a confirmed change using one that's gone, bare, with a port or in a URL.
- **Reading a trial's edits, reading and rewriting the file, and putting a record into words.** That includes which lines an undo leaves. The tests draw histories of trials, appended lines and rewrites by hand, and check that undoing a change gives back the file from just before it.
- **The locks, the watchers, hung editors, half-written files, which time a turn goes by, and recovery from a crash.** The tests stall a writer at every byte, kill the program, cut the power and fail the disk on a simulated machine. The scripts in test/ use real hangups, races and hung editors, and a file of 100,000 settings. Sharing between different Unix users is tested only as far as the files' modes.
