# Reviews

## 2027-01-08, at babcbcd
I read all of the code and tried the built program:
- `extend` with odd and huge durations, shortening, behind a hung editor, 40 at once, and with every process killed.
- Scripts that are slow, failing, linked, half written, or moved aside and back, and 40 starts at once with bad trials among them.
- 150 random histories of commands, edits by hand and script swaps, each ending with the running system equal to `config`.
- Addresses that move or are spelled oddly, odd bytes in `config`, `trial log >> config`, a ledger cut short, and edits of 40,000 settings (at most 1.3 s).

I found two bugs, and none in `extend`. Nothing was tried as a second user, and a restart was only imitated by editing the ledger.

### Bug 1: changes become permanent on an address that only a trial provides
Move an address by adding it in its new place before removing it from the old.

    echo 'interface lo0 address = 192.0.2.9/32' > config
    trial start --for 3s 'interface lo1 address = 192.0.2.9/32'
    trial start 'no interface lo0 address'
    trial start 'syslog listen = 192.0.2.9:514'
    trial confirm 2
    trial confirm 3
    sleep 4

**Right answer:** `confirm 3` is held, with 3, since by then only trial 1 has the address (NOTES.md, rules 4 and 7). Once 1 expires, nothing that survives uses an address that's gone.

**What it did:** both confirmations said permanent, with 0. Trial 1 expired alone, with `Survived: 2, 3.`, and `config` was just `syslog listen = 192.0.2.9:514`. The address was on no interface.

It also happens without trial 3. Begin with `neighbor east source = 192.0.2.9` in `config` too, and `confirm 2` says permanent, so the expiry leaves that neighbor without its address. The same goes for deleting lo0's line by hand. With `prefix-list X seq 20` and `seq 10` in place of the two addresses, change 2 is rightly held.

### Bug 2: a script that's still being written is run, and the undo is never applied
This is the ticket's own story, with the new script typed into `cat > apply`. The `sleep` stands for the typing.

    echo 'interface eth0 mtu = 1500' > config
    echo 'cp "$1" running' > apply
    trial start 'interface eth0 mtu = 9000'
    echo 'exit 1' > apply
    trial undo 1                                 # exits with 5
    mv apply apply.bad
    { sleep 7; echo 'cp "$1" running'; } > apply
    trial status

**Right answer:** the finished script is run, and `running` gets `mtu = 1500`. Until then `status` doesn't say that all is well. The ticket says "Moving the script aside and back never leaves an undo unapplied", as do rules 10 and 15.

**What it did:** the retry ran the empty file while its writer had it open, and that counted as loaded. `status` exited with 0, and another `trial undo 1` said `Applied.`, but `running` still had `mtu = 9000`, and no run was due.

If the script had been found missing first, a colleague's `trial status` during the typing does the same. A trial that starts during the typing is told `Applied.` and can be confirmed, though nothing loaded it.

### For the owner to decide
I saw each of these. Most are described in README.md or NOTES.md, but each could hurt.
- **An extension can promise time that the trial doesn't have.** If 2 relies on 1, which has 2 s left, `extend 2 20m` says `Confirm it within 20m` with no warning, and 2 is undone 2 s later.
- **Some addresses with a port aren't followed,** despite rule 7. With 192.0.2.9 on trial, `dns listen = 192.0.2.9@853` became permanent and outlived it. Nor is reliance found for `192.0.2.9#53`, `192.0.2.9:syslog`, `udp:192.0.2.9`, `@192.0.2.9`, `192.0.2.9:/export` or `root@192.0.2.9:/backup`.
- **A script's return isn't noticed until a turn.** A trial expired while it was aside, and 8 s after it was back the system still had that trial. `trial status` mended it.
- **A trial that the script rejects can become permanent,** if the script is found missing during that trial's run. `start` exits with 0, `confirm` succeeds, and later runs fail on its value.
- **A command that's typed in time can lose in the queue.** With an editor holding `flock .` and a colleague's `status` waiting for it, an `extend` typed 1.5 s before the deadline was too late.
- **A restart with the date behind the latest extension ends the trial,** even by 5 s with an hour left. That's an exception to the ticket's "never expires before it".
- **A bad edit by hand keeps an expired trial in the running system** until someone mends the edit.
- **An undo can reorder lines.** A trial changed `acl A rule one = deny …`, and that line was then deleted by hand. The undo put it back at the end, below `acl A rule two = permit any`.
- **An editor's old copy makes an undone trial permanent,** and two saves between turns count as one, so an undo can lose the first.
- **Nothing expires** while someone holds `.trial-lock`, the ledger is damaged, or `config` is a symbolic link. Deleting a damaged ledger keeps the overdue trial for good.
- **A comment that begins `# removed on trial: ` is deleted** at the next change if no trial here wrote it, as in a file copied from another folder.

## 2027-01-08, second review, at 69aa4e1
The code hasn't changed, so bugs 1 and 2 stand. I read all of it again, and tried the built program where the first review hadn't:
- Very long values, a use that comes before its definition, comments that look like settings or addresses, a byte-order mark and CRLF.
- Real races with editors. None of 2,500 appends was lost among about 1,000 attempts to start and undo. Saves in place show bug 6.
- Closed streams, inherited locks and descriptors, ignored signals, a folder renamed during a trial, a file name that isn't UTF-8, and `config`'s owner, mode and extended attributes. All of those behaved.

I found four more bugs. Nothing was tried as a second user, or across a restart.

### Bug 3: editing one long value holds up every expiry for minutes
A prefix list of 10,000 entries is on one line, in a file of 143 KB, and someone adds an entry.

    awk 'BEGIN { printf "prefix-list CUSTOMERS ="; for (i = 0; i < 10000; i++) printf " 10.%d.%d.0/24", i / 256, i % 256; print "" }' > config
    trial start --for 5s 'interface eth0 mtu = 9000'
    flock . sed -i '1s|$| 203.0.113.0/24|' config
    time sh -c 'while grep -q 9000 config; do sleep 1; done'

**Right answer:** the trial is undone after about 5 s (rule 1). No limit on a value is given. With a line for each entry, taking in an edit to all 10,000 and undoing the trial takes 0.6 s.

**What it did:** the trial stayed in `config` for 226 s, with a release build on a busy machine. `log` says that it was undone 5 s after it started. The same edit to a list of 1,000, 2,000 and 4,000 entries kept `status` busy for 1, 5 and 19 s.

It also happens on trial. With 4,000 entries, a `start --for 10s` that added one took 32 s, and then said `Confirm it within 10s`. An immediate `confirm` was too late.

### Bug 4: a change becomes permanent on an address that's on trial, if the use came first
    echo 'interface eth0 mtu = 1500' > config
    trial start 'syslog listen = 192.0.2.9:514'
    trial start 'interface lo1 address = 192.0.2.9/32'
    trial confirm 1
    trial undo 2

**Right answer:** change 1 doesn't become permanent while 2 is unconfirmed. Rule 7 says "My change never becomes permanent while it uses an address that's still on trial", and that only `--ignore` overrules it. What the engineer saw working, and confirmed, was 1 with 2 in place.

**What it did:** `Confirmed: change 1 is permanent.`, with 0 and no warning. Then 2 was undone alone, which left syslog listening on an address that no interface has.

Names do the same. After `neighbor east import = CUSTOMERS` and then `prefix-list CUSTOMERS = 203.0.113.0/24`, the neighbor is left for good with a list that doesn't exist. SPEC.md only speaks of undoing *later* changes, so if the owner accepts this, rule 7 and README.md have to say so.

### Bug 5: a comment that mentions an address hides that it's on trial
    echo 'interface lo0 address = 192.0.2.1/32  # was 192.0.2.9' > config
    trial start 'interface lo1 address = 192.0.2.9/32'
    trial start 'syslog listen = 192.0.2.9:514'
    trial confirm 2
    trial undo 1

**Right answer:** `confirm 2` is held, with 3, and 2 goes with 1 (rule 7). Only trial 1 puts that address on an interface. NOTES.md does count a `#` as part of the value, but rule 7 has no such exception, and in doubt the program is meant to assume reliance.

**What it did:** `confirm 2` said permanent, with 0. The undo said `Survived: 2.`, and left syslog on an address that's gone.

It also happens if `config` begins as `dns listen address = 192.0.2.9`, which only uses the address.

### Bug 6: without a script, a save in place can be logged as deleting everything, and an unrelated edit is then lost
The loops only provoke the race, and every save has the same contents. This showed it 5 times in 5, as root on a local disk, where writers can be seen. It's rare for any one save: 1,500 single saves beside a single `status` didn't show it.

    printf 'interface eth0 mtu = 1500\ninterface eth0 speed = auto\n' > config
    trial start 'interface eth0 mtu = 9000'
    cp config same
    for i in $(seq 1000); do cp same config; sleep 0.005; done &
    while kill -0 $! 2> /dev/null; do trial status > /dev/null; done
    flock . sed -i 's/auto/10G/' config
    trial undo 1

**Right answer:** the saves log nothing, since a setting that's missing while a program has `config` open "isn't logged as an edit" (NOTES.md). The undo leaves `speed = 10G` (rule 3), as it does without the loops.

**What it did:** `log` had a held change by hand that removed both settings, and another that added them back. The later edit was undone with trial 1, and `config` ended with `speed = auto`.

### For the owner to decide
I saw each of these too.
- **Two trailing comments tie unrelated changes.** With `interface eth0 mtu = 9000  # jumbo` on trial, an edit by hand to `ntp server = b.example  # moved` was undone with it, as `uses #, which 1 introduced`. An edit by hand has no `--ignore`, and its author is told nothing.
- **So does an old number.** With eth0's mtu on trial from 1500 to 9000, `interface eth1 mtu = 1500` `uses 1500, which 1 gave up`, and goes with it.
- **A line that's commented out with `!` is a setting.** With `! prefix-list CUSTOMERS = 10.0.0.0/8` in the file, a use of a new CUSTOMERS on trial became permanent, and outlived it.
- **An undo can put an address on two interfaces,** if something like `ntp source address` has it too. Trial 1 removed it from lo0, trial 2 put it on lo1 and became permanent, and 1 was undone.
- **Reordering lines by hand makes no run due.** After two ACL rules were swapped, `status` exited with 0, and the running system kept the old order.
- **`start 'no interface eth0 mtu = 9000'` removes nothing.** It succeeds, and adds a setting called `no interface eth0 mtu`.
- **Nothing expires while `config` is moved aside,** so the running system keeps an overdue trial until the file is back.
- **A byte-order mark hides the first setting.** `no hostname` is refused, and `hostname = b` adds a second line.
