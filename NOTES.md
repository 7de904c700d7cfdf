# Notes
There are no open questions about the spec. README.md explains the terms that are used here.

## Rules that must always hold
1. If I don't confirm my trial in time, it's undone, even if I've been cut off, or the script hangs or fails.
2. When a trial is undone, so is every change that relied on it, directly or not. None of them leaves a line of its own behind, even one that's ignored.
3. Undoing a trial never disturbs an unrelated change made after it.
4. My change never becomes permanent while it relies on an unconfirmed one. So it never does while an address that it uses, with or without a port number, is only there by an earlier, unconfirmed change, unless I pass `--ignore`.
5. When my confirmation races with expiry, exactly one wins, I'm told which, and that's never reversed.
6. When I'm told that my change is permanent or held, I'm also told of each of its settings that no longer stands.
7. Once I'm told of a new deadline, my trial never expires before it, even after a crash, unless it's given another.
8. A crash never leaves half a change, or a trial in the configuration that the program has forgotten.
9. A comment's words never make or hide a reliance.
10. Once my trial is undone, the restored configuration is applied until that succeeds, even after a hangup, a crash, or moving the script aside and back.
11. With the script in place, my trial never becomes permanent unless it has been applied. One from before the script was added, or came back, counts as applied.
12. Runs never overlap, never load an older configuration after a newer one, and are never given a half-written one.
13. Where writers can be seen, a half-written `config` never counts as an edit, and a half-written script never counts as loading anything. The whole lines that a stalled writer has changed do count once the wait for it is over, so that a hung `cat >> config` loses nothing.

## Other rules
### Commands
- A trial is refused whole if it names a setting twice, gives an empty value, removes a setting that isn't there, or changes nothing. Repeating a permanent value isn't part of a trial, but repeating a pending one relies on it.
- `no NAME = VALUE` removes nothing, and adds a setting called `no NAME`.
- `confirm` and `undo` can be repeated, and give the same outcome once it's final.
- `confirm` lists the settings that no longer stand in the order of the change's edits, ahead of any rollback's report. For each it names the latest change that altered it and isn't undone, so not one that only repeated its value. A setting that a writer may just not have written yet still stands.
- A trial can be extended before it has been applied.
- Anyone who can write the folder may confirm, extend or undo any trial. The author's name, from `SUDO_USER` or `USER`, is only a label.
- Commands ignore Ctrl-Z.

### Deadlines
- A confirmation or an extension counts from when it gets its turn, even if it then waits for an edit by hand. At the deadline itself it's too late. A trial's time, or an extension's, starts after that wait.
- After a restart, a date before the trial's start or its latest extension ends it. Nobody can then tell how long it has had, so rule 1 comes before rule 7.
- A watcher that can't undo its trial, as on a full disk, tries again every second, and the trial can't be confirmed meanwhile.
- Nothing expires while `config` is moved aside or is a symbolic link, or while the ledger is damaged. Every command then fails, and touches nothing.
- A turn is a lock on `.trial-lock`, and every expiry waits for whoever has that. It can be anyone who can read the folder, or a command that's stopped by SIGSTOP.

### The files
- A line that isn't `name = value` is left alone. If a name has several lines, the last counts and the others are *ignored*. New settings go at the end.
- Within a value, a `#` after a space or a tab begins a comment, even inside quotes. That's still part of the value for everything but reliance, so editing it is a change, and an undo puts it back.
- `!` doesn't comment a setting out, and a byte-order mark is part of the first name.
- A stray `# removed on trial:` line, such as one that was copied from another folder, is deleted at the next change.
- An undo gives each setting the lines that it had before the earliest undone change to it, repeats and removal marks included. They take the places of the lines that it has, from the top.
- An undo puts a line that was deleted by hand back at the end.
- An edit to just a setting's ignored lines isn't a change. An undo drops what it added below the change's own line, and any copy of that line. Other lines that it added or deleted stay that way, unless a writer had `config` open at the turn that found them.
- For a change that an older build recorded, the lines from before it are guessed: a trial set the last line, and an edit by hand added whatever is below the last line with the earlier value.
- Another hard link to `config` keeps the old contents.
- The ledger is never trimmed, and deleting it makes whatever is pending permanent.

### Reliance
- Where a shared word may be a coincidence, it's taken as reliance, because losing a trial is safer than keeping half of a configuration.
- An edit doesn't rely on a trial that's already undone. So if a hung `cat >> config` later adds `import = NEW`, that's permanent even though `NEW` has gone.
- Words are compared with their case. An IP address is the same word however it's spelled, and whatever its prefix length. With a zone, or after `root@` with no port or URL, it's a different word.
- An IPv4 address is used, though not introduced, where it's a URL's host or has a port number, as in `tftp://192.0.2.9/boot`, `udp:192.0.2.9:161` or `192.0.2.9:514/udp`. The whole word counts too. `--ignore 192.0.2.9:514` ignores both, and `--ignore 192.0.2.9` only the address.
- `192.0.2.9@853`, `192.0.2.9#53`, `192.0.2.9:syslog` and the like aren't uses of the address, so rule 4 doesn't protect them.
- An IP address is defined by any setting whose name ends in the word `address`. So `dns listen address = X` hides that X is on trial, and rule 4 then doesn't protect a use of X.
- No line defines any other value, so one only counts as introduced or given up if no other setting has it.
- A change relies on the trial that defined an address that it uses, or that alone keeps it defined, even if its setting already named that address, as when only the port changes. Any other word only counts if the setting didn't have it before.
- Lower-case words in a name are taken as keywords and not as uses, except the second of three or more, and a pair such as `vrf red` that a trial introduced.
- In a name, a number after `seq`, `sequence`, `permit` or `deny` is an entry of that one list. It has nothing to do with the same number in another list.

### Edits by hand
- Edits by hand get change numbers too. Those that are found together share a fate only if one uses what another defines, or a name or an address that's in use needs one of them to stay defined, or they rely on the same changes.
- All the saves between two turns count as one edit. So if a setting is saved twice, and its second value is undone, the first is lost too.
- If an edit lands during a command, the edit is kept and the command has to be run again.
- The folder's lock and a writer are each waited for 5 s, even if that's the script. Once a turn has waited in vain, the next ones only wait 0.1 s, until that program lets go.
- The script, and an edited `config`, count as being written until they have stayed the same for 10 ms. With the script in place, so does any `config`.
- While a program has `config` open for writing, a setting that's missing from it, has fewer lines than before, or is on a last line that hasn't ended, may just not have been written yet. That isn't logged as an edit, and no trial starts, until the writer closes the file or the setting is put right. An undo leaves it as it is, unless it would have relied on a change that's undone.
- A file that's replaced under its writer is kept as `.trial-displaced-N`, unless the disk can't swap two files. Its blank lines and repeats of a comment aren't carried over.
- If changes are undone while an editor has the folder's lock or the file open, then until it lets go, an edit that puts their values back is logged as an expired trial. It's undone within a second or so, with the edits that rely on it. Such a value on an ignored line is just dropped. Once the file has been replaced under a writer, that only goes for what's carried over, and not for anyone else's edits.

### Applying
- Every change and every rollback makes a run due, even one that leaves the values as they were. Reordering lines by hand doesn't, and nor does an edit to just comment lines or ignored lines.
- `start` also waits for a run that's due and hasn't been tried, such as the one that restores the system, but not for the next retry of one that failed. `--dry-run` waits for no run.
- A trial's run is made as its author, unless a crash cuts it short. A trial that's undone meanwhile doesn't stop its run, and `start` doesn't wait for that.
- A run has private copies of the script and the configuration, as of when it begins. So a trial's run includes an edit by hand that's found before then, as after a crash, and the trial counts as applied even if that edit overwrote it.
- A stalled writer's unended line is left out of the script's copy. The settings that it hasn't reached go at the end, and the comments that it hasn't reached are missing.
- A repeated `undo` adds `Applied.` if a run has loaded that undo, and otherwise waits for the next try.
- The 5 s before a retry count from the end of the run that failed. A new change is run at once, and so is a script that has come back.
- A run fails if it has no room for its copy, if the script is killed by a signal, or if the script has changed each of the 10 times that it looks. One whose end can't be saved within about 3 s counts as cut short.
- A run that fails or is cut short has its process group killed. A process that can't be killed, as under sudo, or that had left the group when all of this program was killed, only holds up the next run for 30 s. Rule 10 then comes before rule 12. One that's left when the script exits doesn't hold it up.
- With exit code 5, standard error has the reason and the last 20 lines of the script's output and errors together, up to 64 KiB. What a daemon prints after a successful run is thrown away.
- A waiting command exits with 1 if it can't take its turn for about 3 s, if it can't start the run, or if four runs in a row are cut short. Its change stands, and the run stays due.
- Once the script is found missing, a run that was under way counts for nothing, and a `start` or an `undo` that was waiting exits with 0 and doesn't add `Applied.`
- The run for a script that has come back isn't a trial's. Until one succeeds, `status` exits with 5 again if it did before the script went. If an older build found the script missing, it counts as newly added.
