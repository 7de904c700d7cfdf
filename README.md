# Confirm It or Lose It

`trial` lets several engineers make trial changes to one configuration file at once, on Linux. A trial that isn't confirmed in time is undone, along with the later changes that relied on it, and nothing else. Build it with `stet release -o out/trial`, and put it on your PATH.

## Using it
Run it in the folder that has the file `config`, whose lines are `name = value`.

    printf 'interface eth0 mtu = 1500\nneighbor east import = PEERS\n' > config
    trial start --for 5s 'prefix-list CUSTOMERS = 203.0.113.0/24'
    trial start 'neighbor east import = CUSTOMERS'   # relies on 1, which introduced CUSTOMERS
    trial start 'interface eth0 mtu = 9000'          # unrelated
    trial confirm 2                                  # held, since 1 isn't confirmed
    sleep 6                                          # 1 expires, and takes 2 with it
    trial status                                     # Undone at …: 1, 2. Survived: 3.
    trial confirm 3                                  # permanent

| Command | What it does |
|-|-|
| `start EDIT...` | Applies the edits, each `NAME = VALUE` or `no NAME`. `--for` sets the time to confirm, which is 10m by default. `--dry-run` only shows what it would rely on |
| `confirm N` | Exits with 0 if the change is now permanent, with 3 if it's *held* until what it relies on is permanent, and with 4 if it's too late. If it's kept, it also names each setting that a later change has since altered |
| `extend N DURATION` | Gives the trial that long from now, such as `20m`, in place of what it had left, be that more or less. Exits with 4 if it's too late, and is refused for a change that's permanent or held. It still goes if a trial that it relies on expires, so extend that one too |
| `undo N` | Undoes it now, with all that relies on it |
| `status`, `log` | Show what's pending and the latest rollback, or everything |

Any command exits with 1 if it's refused or fails, and with 2 for a wrong option. A script adds to these, as described below.

Each trial leaves a watcher process, which holds a lock on `.trial-watcher-N` and outlives your connection. Every command also undoes what has expired and replaces dead watchers, so run `trial status` at boot, and from cron if logging out kills your processes. Everyone has to work on the same machine. To share the folder, make it and `config` writable by your group. `.trial-ledger` gets the same permissions as `config`. Commands take turns by a lock on `.trial-lock`, which is empty and readable by all. Expiry waits for whoever has that, even a command that's been stopped by SIGSTOP. Without a script nothing is reloaded for you, so whatever uses `config` has to notice when it's replaced.

Upgrade when nothing is on trial. A new build reads an older ledger, but an older build refuses one that a new build has saved, and so do its watchers. If any are running, kill them and run `trial status`.

## Applying changes to the running system
If the folder has a shell script called `apply`, it's run there by `sh`, with no input, for each new trial, undo and expiry, and for each edit by hand once that's found. Its one argument names a copy of `config`, which is as private as that and stays still during the run. Exit code 0 means loaded. This one checks the copy and then installs it as `running`, and yours would go on to reload your daemon:

    cat > apply << 'END'
    set -e
    if grep -E 'mtu *= *[0-9]{5}' "$1"; then echo 'mtu out of range' >&2; exit 1; fi
    cp -p "$1" running.new
    mv running.new running
    END
    chmod 644 apply
    trial start 'interface eth1 mtu = 9000'    # ends with "Applied."
    trial start 'interface eth2 mtu = 99999'   # is undone, and exits with 5

- **It must be safe to repeat.** A run is made again if it fails or a crash cuts it short, and may be given what's already loaded.
- **A bad edit by hand keeps undos from loading until it's put right.** Every run has the whole configuration, so `config` is restored but the running system isn't. New trials fail too, unless they mend it.
- It runs as whoever's command or watcher starts it. So it must be a plain file, owned by root or that user, and writable by nobody else, or the run fails. In a shared folder, have root own it.
- **While a program has it open for writing, a run fails** and says so, like any other that fails: a new trial is undone, and an undo is tried again. A run that has already begun finishes with the script as it was, from a private copy in `.trial-script`.
- **To replace it, write another file and rename that:** `cat > apply.new && chmod 644 apply.new && mv apply.new apply`. Linux only tells root and the script's owner that it's open for writing, and tells nobody on NFS. So with a script that root owns, a colleague's run can't see its writer. A half-written script can then be run, and if it exits with 0 that counts as loaded.
- After 30 s it's killed, with what it started, and has failed. A daemon that a successful run leaves is left alone.
- It should read its argument and leave `config` alone. If it locks the folder or opens `config` for writing, it's waited for like any editor.
- Adding it for the first time runs nothing until the next change.
- If you move it aside, **run `trial status` once it, or a new one, is back.** The turn that finds it makes a run due if one was due when it went, or if anything has been changed or undone since. That run isn't a trial's, and earlier trials count as applied.

| Command | With the script |
|-|-|
| `start` | Waits until no run is under way, and only then begins the trial and its clock. It answers at once, waits for the trial's own run, and adds `Applied.` If that fails, the trial is undone with all that relies on it, and `start` waits for the run that restores the system and exits with 5. If the trial is undone meanwhile for another reason, it exits with 4 |
| `confirm` | Is refused, with 1, until the trial has been applied |
| `extend` | Makes no run due, and waits for none |
| `undo` | Changes `config` at once, waits for the run, and adds `Applied.` or exits with 5 |
| `status` | Begins with `Not applied yet.` while a run is due or under way, and exits with 5 from when one that isn't a trial's has failed until one succeeds |

With exit code 5, standard error has the reason and the last 20 lines that the script printed. A failed run that isn't a trial's undoes nothing, and is tried again every 5 s. Runs are made one at a time, by a process that holds a lock on `.trial-runner` and outlives your connection, so none holds up `confirm`, `extend`, `status`, `log` or an expiry.

## What relies on what
A change relies on a pending one if it:
- changes the same setting;
- uses a name or a value that the other introduced, as `port 1 vlan = 300` uses `vlan 300 name = blue`;
- uses one that the other gave up, such as an address that would be taken back;
- removes a name or an address that the other stopped using, and would use again if it were undone; or
- leaves a name or an address in use that only the other keeps defined, as when one trial adds `prefix-list X seq 20` and the next removes `seq 10`, or one puts an address on lo1 and the next takes it off lo0. If nothing used it at the removal, it's a later use that relies on the trial.

Descriptions, plain words such as `true` and `deny`, and a new number given to the same property (`mtu = 9000` on two interfaces) don't count. This goes by words, so it can be wrong either way. `start` prints what it found. Pass `--ignore WORD` for a coincidence, or `--needs N` for what words don't show, such as a next hop inside a new subnet, or a new list whose name something else already has. An IP address is defined by a setting whose name ends in the word `address`, even one such as `dns listen address` that only means to use it. An IPv4 address is also used, though not introduced, where it has a port (`192.0.2.9:514`) or is a URL's host (`tftp://192.0.2.9/boot`). Other values have no line that defines them, so a value only counts as introduced or given up if no other setting has it.

Within a value, a `#` after a space or tab begins a comment, whose words count for nothing in finding reliance. That goes inside quotes too. A `#` that begins the value, or is inside a word, doesn't begin one. For everything else the comment is still part of the value, so editing it is a change, and an undo puts it back.

A change only relies on earlier ones, so **a use that's made before its definition isn't protected.** If you start `syslog listen = 192.0.2.9:514` and only then put that address on an interface, the first can become permanent and outlive the second. The two belong in one trial:

    trial start 'interface lo1 address = 192.0.2.9/32' 'syslog listen = 192.0.2.9:514'

You can still edit `config` by hand. An edit that relies on a trial is held, and any other is permanent. An editor that saves an out-of-date copy brings back whatever was in it, even an undone trial. It also wipes out any newer trial, and `confirm` then adds a line such as `But change 2 has since set interface eth0 mtu = 1500.` So edit under the folder's lock:

    flock . sed -i 's/9000/9100/' config
    trial status

Run `trial status` after each save. Nothing watches the file, so an edit is only found when a command or a watcher next takes its turn, and all the saves since the last turn count as one. If you save a setting twice and the second value relies on a trial, an undo then goes back to before both, and you lose the first as well.

An undo gives a setting back the lines that it had before, so a line that was appended for it goes too, even one that's ignored.

An editor that hangs with that lock, or a program that keeps `config` open for writing, is only waited for 5 s. No trial can start meanwhile, but expiry, `undo`, `confirm` and `extend` go ahead. If it later saves an undone trial back, that's undone again. What it writes to the file that was replaced is kept in `.trial-displaced-N`, and a watcher carries it over once that's closed. Settings that it hasn't written yet only count as removed if it closes the file without them.

Linux only tells a file's owner, or root, that it's open for writing, and tells nobody on NFS. So on a shared folder a writer can go unseen. Its half-written file can then be taken for an edit, and so be given to the script, and it loses what it writes after the file is replaced, as it does on any disk that can't swap two files. There, write a new file and rename it to `config` under the lock.

## What's proved
The proofs are about the *ledger*, the program's record of the settings and changes, and about each command's outcome. A change is *pending* while it's on trial or held. These gaps apply to every rule below:
- **Finding what a change relies on is only tested,** except that it always relies on each pending earlier change to the same setting, which is proved. A reliance that's missed protects nothing.
- Reading the command line and `config`, saving the files and printing the answer are only tested. So any command can also fail for a reason that isn't given here, such as a full disk.
- A command is in time or late as of when it gets its turn at the folder, and not when you typed it.

Undoing:
- A rollback undoes exactly the trials that are overdue or canceled, and all that relies on them.
- The settings that they changed go back to what they were before the earliest of them. No other setting changes, and undoing a change never disturbs a setting of a later one that survives.
- A rollback is recorded just when something is undone. Its record has exactly the changes that went. Its survivors are those that are still pending, or are permanent and later than one that went.
- `undo` is refused only for a change that's permanent or doesn't exist, and then changes nothing. Otherwise the change is undone. If it was pending, the rollback that `undo` picks to report is the one that it made.
- Besides the change that you name, `confirm`, `extend` and `undo` only undo what's overdue or relies on an undone change. The same goes for a trial's failed run.

Starting and confirming:
- Once its edits have been accepted, `start` is refused only if `--needs` names a change that's undone or doesn't exist. Otherwise it adds one trial, with those values and the time asked for. That relies on exactly the changes that were found and the pending ones that `--needs` names.
- No change is permanent unless all that it relies on is, and none stays held once that's so. Permanent and undone are both final.
- A late confirmation loses. One in time wins, unless the change, or something that it relies on, has been undone first. The outcome that `confirm` gives is the change's real one.
- `confirm` is refused only if the change doesn't exist, or is a trial that hasn't been applied. It confirms no trial but the one that you name, whoever started that.
- When `confirm` answers permanent or held, it has a line for each of the change's settings that has since been altered. What that line says, and that other settings get none, is only tested.

Deadlines:
- Until the machine restarts, a deadline passes after just the time asked for, whatever the date is set to. After a restart it goes by the date, so long as that isn't before the trial's start or its latest extension.
- Whatever the command, each trial that's overdue is undone first. That a watcher does so on time, with nobody there, is only tested.
- A new trial is saved only after starting its watcher has succeeded. So is a deadline that has been brought forward.
- `extend` is refused just for a change that's permanent, held or doesn't exist. It's too late for one that's undone, overdue or relies on an undone change. Otherwise the trial gets the new deadline, and no other trial's moves. That the new deadline is DURATION from now, and outlasts a crash, is only tested.
- `extend` waits for no run. If it undoes nothing, it changes no setting and makes no run due.

With a script, what's proved is when a run is due and what follows from its end. That it's really made is only tested, and so is noticing that the script has come or gone.
- Each new change and each rollback makes a run due. That stays so until a run that had all of them succeeds. It's only put off while it waits to retry a failure, with nothing changed since.
- A new trial can't become held or permanent until it's applied. A run only applies it if that had the trial and succeeded. But once the script has been found missing, every trial so far counts as applied, even one whose run then fails.
- When a trial's own run fails, the trial is undone, unless the script was found missing meanwhile. The end of any other run changes no setting and no change's fate.
- When the script is found to be back, a run is due just if one was when it went, or there has been a change or a rollback since.
- The script is only started after the check of its owner and mode has passed, and from a copy of contents that passed the check for writers. A run only succeeds if the shell around the script exited with 0, and it's recorded as it ended. The checks themselves, making the copy, and that the shell passes on the script's exit code, are only tested.

Two things are checked at run time. A ledger that's read has to keep the rules above on what's permanent, held, undone and relied on, and not count a change as applied before it's made. And a new change may only rely on pending ones.

## What's only tested
- **Finding reliance, and splitting edits by hand.** Besides examples, the tests draw histories of trials, edits by hand, confirmations and undos, for three kinds of name and two lists with the same entry numbers. They undo every combination of the latest pending changes, and check that what survives has each name that it uses. They also check that changes to different names stay apart, that an undone value leaves no copy, and that an undo never puts an address on two interfaces, or leaves a route or a confirmed change using one that's gone, bare, with a port or in a URL. Other histories move addresses by way of having them on several interfaces, or are run twice to check that comments make no difference.
- **Reading a trial's edits, reading and rewriting the file, and putting a record into words.** That includes which lines an undo leaves. The tests draw histories of trials, appended lines and rewrites by hand, and check that undoing a change gives back the file from just before it.
- **The locks, the watchers, hung editors, half-written files, which time a turn goes by and a new deadline counts from, and recovery from a crash.** That includes that a new deadline is saved before it's told, and that a watcher keeps to it. The tests stall a writer at every byte, begin a save in place at every file operation, kill the program, cut the power and fail the disk on a simulated machine. The scripts in test/ use real hangups, races, saves in place and hung editors, a file of 100,000 settings, and values of 8,000 words. Sharing between different Unix users is tested only as far as the files' modes.
- **That runs are really made, one at a time and in order, what the script is given, and what `start`, `undo` and `status` wait for and say.** So is noticing that the script has come, gone or come back. The simulated tests use a stand-in for the script, with engineers who start at once, faults during a start, an expiry and the script's going and return, a writer that stalls at every byte, and a save in place of `config` or of the script at every file operation. test/apply.sh uses real scripts, with a hang, a daemon, a hangup and a kill of all the program's processes, and test/saves.sh rewrites one before and during its runs. No test runs as a second user.
