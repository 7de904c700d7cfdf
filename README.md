# Confirm It or Lose It

`trial` lets several engineers make trial changes to one configuration file at once, on Linux. A trial that isn't confirmed in time is undone, along with the later changes that relied on it, and nothing else. Build it with `stet release -o out/trial`, and put it on your PATH.

## Using it
Run it in the folder that has the file `config`, whose lines are `name = value`.

    printf 'interface eth0 mtu = 1500\nneighbor east import = PEERS\n' > config
    trial start --for 5s 'prefix-list CUSTOMERS = 203.0.113.0/24'
    trial start 'neighbor east import = CUSTOMERS'   # relies on 1, which introduced CUSTOMERS
    trial start 'interface eth0 mtu = 9000'          # unrelated
    trial confirm 2                                  # held, since 1 isn't confirmed
    sleep 6                                          # 1 expires, and takes 2 with it
    trial status                                     # Undone at …: 1, 2. Survived: 3.
    trial confirm 3                                  # permanent

| Command | What it does |
|-|-|
| `start EDIT...` | Applies the edits, each `NAME = VALUE` or `no NAME`. `--for` sets the time to confirm, which is 10m by default. `--dry-run` only shows what it would rely on |
| `confirm N` | Exits with 0 if the change is now permanent, with 3 if it's *held* until what it relies on is permanent, and with 4 if it's too late |
| `undo N` | Undoes it now, with all that relies on it |
| `status`, `log` | Show what's pending and the latest rollback, or everything |

Any command exits with 1 if it's refused or fails, and with 2 for a wrong option.

Each trial leaves a watcher process, which holds a lock on `.trial-watcher-N` and outlives your connection. Every command also undoes what has expired and replaces dead watchers, so run `trial status` at boot, and from cron if logging out kills your processes. Everyone has to work on the same machine. To share the folder, make it and `config` writable by your group. `.trial-ledger` gets the same permissions as `config`. Nothing is reloaded for you: whatever uses `config` has to notice when it's replaced.

## What relies on what
A change relies on a pending one if it:
- changes the same setting;
- uses a name or a value that the other introduced, as `port 1 vlan = 300` uses `vlan 300 name = blue`;
- uses one that the other gave up, such as an address that would be taken back;
- removes a name that the other stopped using, and would use again if it were undone; or
- leaves a name in use that only the other keeps defined, as when one trial adds `prefix-list X seq 20` and the next removes `seq 10`.

Descriptions, plain words such as `true` and `deny`, and a new number given to the same property (`mtu = 9000` on two interfaces) don't count. This goes by words, so it can be wrong either way. `start` prints what it found. Pass `--ignore WORD` for a coincidence, or `--needs N` for what words don't show, such as a next hop inside a new subnet, or a new list whose name something else already has.

You can still edit `config` by hand. An edit that relies on a trial is held, and any other is permanent. An editor that saves an out-of-date copy brings back whatever was in it, even an undone trial, so edit under the folder's lock, and be quick, since expiry waits for it:

    flock . sed -i 's/9000/9100/' config

## What's proved
These are proved of the ledger, given which changes rely on which:
- A rollback undoes exactly the trials that are overdue or canceled, and all that relies on them.
- The settings that they changed go back to what they were before the earliest of them. No other setting changes, and undoing a change never disturbs a setting of a later one that survives.
- No change is permanent unless all that it relies on is, and none stays held once that's so.
- A change relies on every pending earlier change to the same setting.
- A late confirmation loses. One in time wins, unless the change, or something that it relies on, has been undone first. The outcome that `confirm` gives is the change's real one, and permanent and undone are both final.
- Until the machine restarts, a deadline passes after just the time asked for, whatever the date is set to.

The rest is only tested: finding reliance from names and values, edits by hand, reading and rewriting the file, the wording of reports, the locks, the watchers and recovery from a crash. The tests kill the program, cut the power and fail the disk on a simulated machine. The scripts in test/ use real hangups and races, and a file of 100,000 settings. Sharing between different Unix users is tested only as far as the files' modes.
