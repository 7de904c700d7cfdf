# Reviews

## 2027-01-08, at babcbcd
I read all of the code and tried the built program:
- `extend` with odd and huge durations, shortening, behind a hung editor, 40 at once, and with every process killed.
- Scripts that are slow, failing, linked, half written, or moved aside and back, and 40 starts at once with bad trials among them.
- 150 random histories of commands, edits by hand and script swaps, each ending with the running system equal to `config`.
- Addresses that move or are spelled oddly, odd bytes in `config`, `trial log >> config`, a ledger cut short, and edits of 40,000 settings (at most 1.3 s).

I found two bugs, and none in `extend`. Nothing was tried as a second user, and a restart was only imitated by editing the ledger.

### Bug 1: changes become permanent on an address that only a trial provides
Move an address by adding it in its new place before removing it from the old.

    echo 'interface lo0 address = 192.0.2.9/32' > config
    trial start --for 3s 'interface lo1 address = 192.0.2.9/32'
    trial start 'no interface lo0 address'
    trial start 'syslog listen = 192.0.2.9:514'
    trial confirm 2
    trial confirm 3
    sleep 4

**Right answer:** `confirm 3` is held, with 3, since by then only trial 1 has the address (NOTES.md, rules 4 and 7). Once 1 expires, nothing that survives uses an address that's gone.

**What it did:** both confirmations said permanent, with 0. Trial 1 expired alone, with `Survived: 2, 3.`, and `config` was just `syslog listen = 192.0.2.9:514`. The address was on no interface.

It also happens without trial 3. Begin with `neighbor east source = 192.0.2.9` in `config` too, and `confirm 2` says permanent, so the expiry leaves that neighbor without its address. The same goes for deleting lo0's line by hand. With `prefix-list X seq 20` and `seq 10` in place of the two addresses, change 2 is rightly held.

### Bug 2: a script that's still being written is run, and the undo is never applied
This is the ticket's own story, with the new script typed into `cat > apply`. The `sleep` stands for the typing.

    echo 'interface eth0 mtu = 1500' > config
    echo 'cp "$1" running' > apply
    trial start 'interface eth0 mtu = 9000'
    echo 'exit 1' > apply
    trial undo 1                                 # exits with 5
    mv apply apply.bad
    { sleep 7; echo 'cp "$1" running'; } > apply
    trial status

**Right answer:** the finished script is run, and `running` gets `mtu = 1500`. Until then `status` doesn't say that all is well. The ticket says "Moving the script aside and back never leaves an undo unapplied", as do rules 10 and 15.

**What it did:** the retry ran the empty file while its writer had it open, and that counted as loaded. `status` exited with 0, and another `trial undo 1` said `Applied.`, but `running` still had `mtu = 9000`, and no run was due.

If the script had been found missing first, a colleague's `trial status` during the typing does the same. A trial that starts during the typing is told `Applied.` and can be confirmed, though nothing loaded it.

### For the owner to decide
I saw each of these. Most are described in README.md or NOTES.md, but each could hurt.
- **An extension can promise time that the trial doesn't have.** If 2 relies on 1, which has 2 s left, `extend 2 20m` says `Confirm it within 20m` with no warning, and 2 is undone 2 s later.
- **Some addresses with a port aren't followed,** despite rule 7. With 192.0.2.9 on trial, `dns listen = 192.0.2.9@853` became permanent and outlived it. Nor is reliance found for `192.0.2.9#53`, `192.0.2.9:syslog`, `udp:192.0.2.9`, `@192.0.2.9`, `192.0.2.9:/export` or `root@192.0.2.9:/backup`.
- **A script's return isn't noticed until a turn.** A trial expired while it was aside, and 8 s after it was back the system still had that trial. `trial status` mended it.
- **A trial that the script rejects can become permanent,** if the script is found missing during that trial's run. `start` exits with 0, `confirm` succeeds, and later runs fail on its value.
- **A command that's typed in time can lose in the queue.** With an editor holding `flock .` and a colleague's `status` waiting for it, an `extend` typed 1.5 s before the deadline was too late.
- **A restart with the date behind the latest extension ends the trial,** even by 5 s with an hour left. That's an exception to the ticket's "never expires before it".
- **A bad edit by hand keeps an expired trial in the running system** until someone mends the edit.
- **An undo can reorder lines.** A trial changed `acl A rule one = deny …`, and that line was then deleted by hand. The undo put it back at the end, below `acl A rule two = permit any`.
- **An editor's old copy makes an undone trial permanent,** and two saves between turns count as one, so an undo can lose the first.
- **Nothing expires** while someone holds `.trial-lock`, the ledger is damaged, or `config` is a symbolic link. Deleting a damaged ledger keeps the overdue trial for good.
- **A comment that begins `# removed on trial: ` is deleted** at the next change if no trial here wrote it, as in a file copied from another folder.
