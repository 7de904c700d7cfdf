# Confirm It or Lose It

`trial` is a Linux command for making risky changes to a shared configuration file. You make a change *on trial*, check that all is well, and then confirm it. If the change cuts you off, you can't confirm it, and so it's undone at its deadline.

Several engineers can have trials at once. When a trial is undone, so are the later changes that relied on it, and nothing else.

## Trying it
Build the program with `stet release -o out/trial`, and add `out` to your PATH. It works on the file called `config` in the current folder, which has a line `name = value` for each *setting*. In an empty folder, make a change and keep it:

```sh
printf 'interface eth0 mtu = 1500\nneighbor east import = PEERS\n' > config
trial start 'interface eth0 mtu = 9000'
trial confirm 1
```

That prints this, with your own name and time:

```text
Trial 1 has started. Confirm it within 10m, or lose it.
change 1 by ann at 2027-01-09T10:00:00Z: on trial, 10m left
  - interface eth0 mtu = 1500
  + interface eth0 mtu = 9000
Confirmed: change 1 is permanent.
```

Now paste these lines all at once. They start trials 2, 3 and 4, and let the first of those expire:

```sh
trial start --for 10s 'prefix-list CUSTOMERS = 203.0.113.0/24'
trial start 'neighbor east import = CUSTOMERS'
trial start 'ntp server = time.example'
sleep 10
trial status
trial confirm 4
```

Trial 3 used the list that trial 2 introduced, so it went too. Trial 4 was unrelated, and survived. `status` shows that in its report of the *rollback*, which is one occasion on which changes were undone:

```text
Undone at 2027-01-09T10:00:30Z: 2, 3. Survived: 4.
```

## Everyday use
| Command | What it does |
|-|-|
| `start EDIT...` | Starts a trial of the edits, each of which is `NAME = VALUE` or `no NAME`. `--for` sets the time to confirm, which is 10m by default. `--dry-run` only shows what the trial would be. |
| `confirm N` | Keeps change N, and names any of its settings that a later change has altered. |
| `extend N DURATION` | Gives the trial that long from now, such as `20m`, even if it had more. It still goes if a trial that it relies on expires. |
| `undo N` | Undoes the change now, with all that relies on it. |
| `status` | Shows the changes that can still be undone, and the latest rollback. |
| `log` | Shows every change and rollback. |

If you confirm a change that relies on an unconfirmed one, it's *held*. Its own deadline stops, and it becomes permanent or is undone with what it relies on. A change is *pending* while it's on trial or held, and only then can it be undone.

A command exits with 0 if it succeeds, 1 if it's refused or fails, and 2 for a wrong command line. `confirm` exits with 3 if the change is held, and it and `extend` exit with 4 if it's too late.

When a trial removes a setting, the line stays in `config` as a comment, such as `# removed on trial: ntp server = time.example`. That keeps its place in case the trial is undone, and it's deleted once the removal is permanent.

Each trial leaves a process called a *watcher*, which outlives your connection and undoes the trial at its deadline. Commands and watchers use the folder one at a time, and each such use is a *turn*. Every turn also undoes what has expired and replaces dead watchers. So run `trial status` at boot, and from cron if logging out kills your processes.

Everyone has to work on the same machine. To share the folder, make it and `config` writable by your group. The *ledger*, which records every change, is kept in `.trial-ledger` with the same permissions as `config`.

### What relies on what
A change relies on an earlier, pending one if it:
- changes the same setting;
- uses a name or a value that the other introduced, as `port 1 vlan = 300` uses `vlan 300 name = blue`;
- uses one that the other gave up, and would take back;
- removes a name or an address that the other stopped using; or
- leaves a name or an address in use that only the other keeps defined, as when one trial puts an address on lo1 and the next takes it off lo0.

This goes by words, so it can be wrong either way, and `start` prints what it found. Pass `--ignore WORD` for a coincidence, or `--needs N` for what words don't show, such as a next hop inside a new subnet, or a new list whose name something else already has. Descriptions, comments, plain words such as `true`, and the same new number in the same property (`mtu = 9000` on two interfaces) don't count.

**A use that's made before its definition isn't protected.** If you start `syslog listen = 192.0.2.9:514` and only then put that address on an interface, the first change can outlive the second. Give both edits to one `start`.

### Editing by hand
You can still edit `config` yourself. An edit that relies on a trial is held, and any other is permanent. An out-of-date copy would bring back undone trials and wipe out newer ones, so edit under the folder's lock:

```sh
flock . sed -i 's/9000/9100/' config
trial status
```

Run `trial status` after each save, since an edit is only found at the next turn.

## Applying changes to the running system
By itself, `trial` only changes the file. If the folder has a shell script called `apply`, `sh` runs it there, with no input, after each new trial, rollback and edit by hand. Its argument names a copy of `config`, and it exits with 0 once it has loaded that. This one refuses a five-digit MTU outside a comment, and otherwise installs the copy as `running`. Yours would go on to reload your daemon.

```sh
cat > apply << 'END'
set -e
if grep -E '^[^#]*mtu *= *[0-9]{5}' "$1"; then echo 'mtu out of range' >&2; exit 1; fi
cp -p "$1" running.new
mv running.new running
END
chmod 644 apply
trial start 'interface eth1 mtu = 9000'
trial start 'interface eth2 mtu = 99999'
```

The first trial is applied, and the second is undone. Among other lines, they print:

```text
Applied.
mtu out of range
trial: the system has been restored
Change 7 was undone, because it couldn't be applied.
```

Each execution of the script is a *run*. Runs are made one at a time, by a process that outlives your connection, and they hold up no expiry.
- `start` waits for any run under way, and then begins the trial and waits for its own run. If that fails, it undoes the trial, waits for the system to be restored, and exits with 5. It exits with 4 if the trial is undone meanwhile for another reason.
- `confirm` is refused until the trial has been applied.
- `undo` changes `config` at once, waits for the run, and exits with 5 if that fails.
- A failed run that isn't a trial's undoes nothing, and is tried again every 5 s. `status` exits with 5 until one succeeds, and begins with `Not applied yet.` while any run is due.

Your script has to be safe to repeat, and should leave `config` alone. After 30 s it's killed, with what it started, but a daemon that a successful run leaves goes on. It runs as the user whose command or watcher starts it, so it has to be a plain file that's owned by root or that user, and writable by nobody else. In a shared folder, have root own it.

## Rare cases
- **A bad edit by hand keeps undos from loading** until it's put right, since every run has the whole configuration. New trials fail too, unless they mend it.
- **To replace the script, write another file and rename that to `apply`.** A run fails while a program has the script open for writing.
- **If you move the script aside, run `trial status` once it's back,** so that it catches up. Adding it for the first time runs nothing until the next change.
- **An editor that hangs** with the folder's lock, or with `config` open for writing, is only waited for 5 s. No trial can start meanwhile, but everything else goes ahead. What it writes to a file that has been replaced is carried over once it closes that.
- **Some writers can't be seen.** Linux only tells root and a file's owner that it's open for writing, and tells nobody on NFS. A half-written `config` or script can then be taken for a whole one, and a writer can lose its lines. On a shared folder, write a new file and rename it to `config` under the lock.
- **Upgrade when nothing is on trial.** A new build reads an older ledger, but an older build and its watchers may refuse a newer one. If any are running, kill them and run `trial status`.

NOTES.md has the finer rules and the other limits.

## What's proved
The compiler proves these rules about the ledger and each command's outcome, for every input. They take as given what each change was found to rely on, and **a reliance that's missed protects nothing.** A command is in time or late as of its turn, and it can also fail for an outside reason, such as a full disk.

**Undoing**
- A rollback undoes exactly the trials that are overdue or canceled, and all that relies on them. Its record names just those, and the survivors.
- Their settings go back to what they were before the earliest of them. No other setting changes, and undoing a change never disturbs a setting of a later one that survives.
- `undo` is refused only for a change that's permanent or doesn't exist, and otherwise the change is undone.
- Besides the change that you name, `confirm`, `extend` and `undo` only undo what's overdue or relies on an undone change.

**Starting and confirming**
- Once its edits have been accepted, `start` adds one trial with those values and the time asked for, unless `--needs` names a change that's undone or doesn't exist.
- The trial relies on exactly the changes that were found, and the pending ones that `--needs` names. Those always include each pending change to the same setting.
- No change is permanent unless all that it relies on is, and none stays held once that's so. Permanent and undone are both final.
- A late confirmation loses. One in time wins, unless the trial hasn't been applied, or it or something that it relies on has been undone.
- `confirm` gives the change's real outcome, and confirms no other trial. If the change is kept, it has a line for each setting that has since been altered. What that line says is only tested.

**Deadlines**
- Until the machine restarts, a deadline passes after just the time asked for, whatever the date is set to. After a restart it goes by the date, unless that has gone back to before the trial's start or latest extension.
- Every turn first undoes each trial that's overdue.
- A new trial, or an earlier deadline, is saved only after starting a watcher for it has succeeded.
- `extend` is refused just for a change that's permanent, held or doesn't exist. It never rescues a trial whose time is up, and moves no other trial's deadline.

**With a script**
- Each new change and each rollback makes a run due, which stays so until a run that had all of them succeeds. If the script goes and comes back, a run is due just if it has missed something.
- A trial can't become held or permanent until a run that had it has succeeded. But every trial from before the script was added, went missing or came back counts as applied.
- A trial whose own run fails is undone, unless the script was found missing meanwhile. The end of any other run undoes nothing.
- The script is only started after the checks of its owner, its mode and its writers have passed. A run only succeeds if the shell around it exited with 0. The checks themselves, and that shell, are only tested.

Two rules are checked at run time. A ledger that's read has to keep the rules above on what's permanent, held, undone and relied on, and a new change may only rely on pending ones.

## What's only tested
- **Finding what a change relies on, and splitting an edit by hand into changes.** The tests draw histories, undo combinations of their changes, and check that what survives has each name and address that it uses.
- **Reading the command line, reading and rewriting `config`, and wording the answers.** The tests check that undoing a change gives back the file from just before it.
- **The locks, the watchers, when a new deadline counts from, hung editors, half-written files, saving and recovery from a crash.** On a simulated machine, the tests stall a writer at every byte, kill commands at every file operation, cut the power and fail the disk.
- **That runs are really made, one at a time and in order,** what the script is given, what commands wait for, and noticing that the script has come or gone.

The simulated tests are in src/scenarios/, with a file for each subject. The scripts in test/ try the built program with real hangups, races and scripts, a file of 100,000 settings, and the examples above. No test runs as a second user or on NFS. To check everything, run `stet prove --thorough` and then `stet test --thorough --scripts`.
