# Notes

## Open questions about the spec
- Should a setting such as `dns listen address` count as having its address? It does, since its name ends in `address`, so rule 7 doesn't protect an address that one names.
- Should the whole lines that a writer changed before it stalled count as an edit? They do, so that a hung `cat >> config` loses nothing. Rule 17 takes "half-written" to mean what more writing could take back.

## Rules that must always hold
1. If I don't confirm my trial in time, it's undone, even if I've been cut off.
2. When a trial is undone, so is every change that relied on it, directly or not.
3. Undoing a trial never disturbs an unrelated change made after it.
4. A change never becomes permanent while it relies on an unconfirmed one. It only relies on earlier ones, so a use that's made before its definition isn't protected, and the two belong in one trial.
5. When my confirmation races with expiry, exactly one wins, I'm told which, and that's never reversed.
6. A crash never leaves half a change, or a trial in the configuration that the program has forgotten.
7. My change never becomes permanent while an address that it uses, with or without a port, is only there by an earlier, unconfirmed change. Only my own `--ignore` overrules that.
8. When I'm told that my change is permanent or held, I'm also told of each of its settings that no longer stands.
9. An undone change leaves no line of its own behind, even one that's ignored.
10. Once my trial is undone, the restored configuration is applied until that succeeds, even after a hangup or a crash.
11. With the script in place, my trial never becomes permanent unless it has been applied. One from before the script was added, or came back, counts as applied.
12. A script that hangs or fails never keeps a trial in `config` past its deadline.
13. Runs never overlap, never load an older configuration after a newer one, and are never given a half-written one.
14. Once I'm told of a new deadline, my trial never expires before it, even after a crash, unless it's given another.
15. Moving the script aside and back never leaves an undo unapplied.
16. A comment's words never make or hide a reliance.
17. Where writers can be seen, a half-written `config` never counts as an edit. Only the whole lines that a stalled writer has changed do, once the wait for it is over.
18. Where writers can be seen, a half-written script never counts as loading anything.

## Other rules
- Reliance goes by words. Where a shared one may be a coincidence, it's taken as reliance, because losing a trial is safer than keeping half of a configuration.
- A change that's confirmed while it relies on an unconfirmed one is held: its own deadline stops, and it shares the fate of what it relies on.
- An edit doesn't rely on a trial that's already undone. So if a hung `cat >> config` later adds `import = NEW`, that's permanent even though `NEW` has gone.
- A confirmation counts from when it gets its turn, which is the lock on `.trial-lock`, even if it then waits for an edit by hand. A trial's time starts after that wait. At the deadline itself it's too late.
- Deadlines go by the time since boot, so setting the date doesn't move them. Across a restart the date decides, and a date before the trial's start, or its latest extension, ends it. Nobody can then tell how long it has had, so rule 1 comes before rule 14.
- A trial doesn't start unless its watcher has. A watcher that can't undo its trial, as on a full disk, tries again every second, and the trial can't be confirmed meanwhile.
- An extension races with expiry as a confirmation does, so it counts from when it gets its turn. The new time starts after any wait for an edit by hand.
- An extension may shorten a trial. That takes a new watcher, and if one doesn't start, the trial keeps the deadline that it had.
- A trial can be extended before it has been applied, and while someone is editing `config`.
- A trial is refused whole if it names a setting twice, gives an empty value, removes a setting that isn't there, or changes nothing. Repeating a permanent value isn't part of a trial, but repeating a pending one relies on it.
- `confirm` and `undo` can be repeated, and give the same outcome once it's final. A held change can be undone, and a permanent one can't.
- Each time that `confirm` answers permanent or held, it adds a line for each setting that isn't as the change left it, in the order of its edits and ahead of any rollback's report. That names the latest change that altered the setting and isn't undone, so not one that only repeated its value. A setting that a writer may just not have written yet still stands, and isn't mentioned.
- Anyone who can write the folder may confirm, extend or undo any trial. The author's name, from `SUDO_USER` or `USER`, is only a label.
- A line that isn't `name = value` is left alone. If a name has several lines, the last counts. A value is the rest of its line, including any `#`. New settings go at the end.
- An undo gives each setting the lines that it had before the earliest undone change to it, repeats and removal marks included. They take the places of the lines that it has, from the top.
- An edit to just a setting's ignored lines isn't a change. An undo drops what it added below the change's own line, and any copy of that line. Other lines that it added or deleted stay that way, unless a writer had `config` open at the turn that found them.
- For a change that an older build recorded, the lines from before it are guessed: a trial set the last line, and an edit by hand added whatever is below the last line with the earlier value.
- Words are compared with their case. An IP address is the same word however it's spelled, and whatever its prefix length. With a zone, or after `root@` with no port or URL, it's a different word.
- An IPv4 address with a port is used wherever it is in a word, as in `udp:192.0.2.9:161` or `192.0.2.9:514/udp`. The whole word counts too. `--ignore 192.0.2.9:514` ignores both, and `--ignore 192.0.2.9` only the address.
- A change relies on the trial that defined an address that it uses, or that alone keeps it defined, even if its setting already named that address, as when only the port changes. Any other word only counts if the setting didn't have it before.
- Lower-case words in a name are taken as keywords and not as uses, except the second of three or more, and a pair such as `vrf red` that a trial introduced.
- In a name, a number after `seq`, `sequence`, `permit` or `deny` is an entry of that one list. It has nothing to do with the same number in another list.
- Edits by hand get change numbers too. Those that are found together share a fate only if one uses what another defines, or a name or an address that's in use needs one of them to stay defined, or they rely on the same changes.
- A command waits up to 5 s for another program that has locked the folder, and up to 5 s for one that has `config` open for writing. After that no trial can start, but anything else goes ahead and replaces the file. Once one has waited in vain, the next only wait 0.1 s, until that program lets go.
- An edited `config` counts as being written until it has stayed the same for 10 ms. With the script in place, so does any.
- While a program has `config` open for writing, a setting that's missing from it, has fewer lines than before, or is on a last line that hasn't ended, may just not have been written yet. That isn't logged as an edit, and no trial starts, until the writer closes the file or the setting is put right. It's still put back if it would have relied on a change that's undone.
- An expiry doesn't complete a half-written file. The trial is undone, and the missing lines stay missing.
- What a program writes to a file that was replaced under it is carried over once it closes that, except for blank lines and repeats of a comment.
- If changes are undone while an editor has the folder's lock or the file open, then until it lets go, an edit that puts their values back is logged as an expired trial. It's undone within a second or so, with the edits that rely on it. Such a value on an ignored line is just dropped. Once the file has been replaced under a writer, that only goes for what's carried over, and not for anyone else's edits.
- If an edit lands during a command, the edit is kept and the command has to be run again.
- `config` can't be a symbolic link. If it becomes one, every command fails and nothing is undone. Another hard link to it keeps the old contents.
- Commands ignore Ctrl-Z.
- A damaged ledger stops every command, and nothing is touched. The ledger is never trimmed, and deleting it makes whatever is pending permanent.

### Applying
- Every change and every rollback makes a run due, even one that leaves the values as they were. An edit to just comments or ignored lines doesn't.
- `start` also waits for a run that's due and hasn't been tried, such as the one that restores the system, but not for the next retry of one that failed. `--dry-run` waits for nothing.
- A trial's run is made as its author, unless a crash cuts it short. A trial that's undone meanwhile doesn't stop its run, and `start` exits with 4 without waiting for it.
- A run has the configuration as of when it begins. So a trial's run includes an edit by hand that's found before then, as after a crash, and the trial counts as applied even if that edit overwrote it.
- A repeated `undo` adds `Applied.` if a run has loaded that undo, and otherwise waits for the next try.
- The 5 s before a retry count from the end of the run that failed. A new change is run at once.
- A script counts as being written until it has stayed the same for 10 ms. A run doesn't wait for a writer that has it open, and fails too if the script has changed each of 10 times that it looks.
- A run that fails or is cut short has its process group killed. What a daemon prints after a successful run is thrown away.
- A script's last 20 lines are those of its output and its errors together, and at most 64 KiB of them are kept.
- If the script is removed while `start` or `undo` waits, that exits with 0 and doesn't add `Applied.`
- The run for a script that has come back is made at once. If a run that wasn't a trial's had failed before it went, `status` exits with 5 again until one succeeds.
- A run that was under way when the script was found missing counts for nothing, however it ends.
- A waiting command exits with 1 if it can't take its turn for about 3 s, if it can't start the run, or if four runs in a row are cut short. Its change stands, and the run stays due.
- A run whose end can't be saved within about 3 s counts as cut short. One that has no room for its copy, or whose script is killed by a signal, has failed.
- A stalled writer's unended line is left out of the copy. The settings that it hasn't reached go at the end, and the comments that it hasn't reached are missing.

### Limits
- The configuration is one file of `name = value` lines.
- A process of a run that can't be killed, as under sudo, or that had left the run's process group when all of this program was killed, only holds up the next run for 30 s. Rule 10 then comes before rule 13. One that's left when the script exits doesn't hold it up.
- A script that locks the folder, or keeps `config` open for writing, holds up an expiry for 5 s as any editor does.
- `flock .` keeps the file still for only 5 s, since the editor may belong to an engineer who's been cut off.
- Whoever has the turn holds up every expiry for as long as they keep it. That can be anyone who can read the folder, by locking `.trial-lock`, or a command that's stopped by SIGSTOP.
- A trial goes ahead where writers can't be seen, which is on NFS, and for anyone but root and the last to replace `config`. It can then take a half-written file for an edit, which the script is given, and lose what's written next.
- Edits by hand are only found at the next turn, so two saves between turns count as one.
- Nothing watches for the script while it's away, so its return is only found at the next turn. If an older build found it missing, it counts as newly added.
