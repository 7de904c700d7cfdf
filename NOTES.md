# Notes

## Open questions about the spec
- **When is a shared value a coincidence?** The spec says that a trial relies on "names or values that others introduced", and also that unrelated changes are never disturbed. Without a schema, the two can't always be told apart. Where it's in doubt, the program takes it as reliance, because losing a trial is safer than keeping half of a configuration. It says so when the trial starts, and the engineer can overrule it.
- **What does confirming do while a trial relies on an unconfirmed one?** The spec only says that it can't become permanent. Here the confirmation is accepted and the change is *held*: its own deadline stops, and it shares the fate of what it relies on. Refusing would cost an engineer a good change just because a colleague's deadline is later.
- **What is the configuration?** The spec gives no format. Here it's one file of `name = value` lines, and whatever uses it has to notice that it has changed. The program runs no reload command.

## Rules that must always hold
1. If I don't confirm my trial in time, it's undone, even if I've been cut off.
2. When a trial is undone, so is every change that relied on it, directly or not.
3. Undoing a trial never disturbs an unrelated change made after it.
4. A change never becomes permanent while it relies on an unconfirmed one.
5. When my confirmation races with expiry, exactly one wins, I'm told which, and that's never reversed.
6. A crash never leaves half a change, or a trial in the configuration that the program has forgotten.
