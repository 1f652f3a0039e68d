# Notes

## Open questions
- **Does a name with no MX record count as taking mail?** Senders fall back on its address, and the spec says "any change", so it does. Moving a `www` that has its own A record therefore needs a mail confirmation. The plan says separately whether mail for the domain itself changes.
- **May a stage go out before it's safe?** The spec only says to report the time. The console refuses until then, with no override, even for an unrelated change.
- **When do old answers stop being given out?** The console takes it to be when the zone file is written. If the name server gets the file later, `write` starts the wait again.

## Rules that always hold
1. An alias never leads back to itself, even through a wildcard, in my draft or in any stage.
2. An alias never shares its name with another record.
3. I'm never told that the next stage is safe while someone may still remember an answer that the last one replaced. Shortening a lifetime doesn't shorten that wait.
4. Mail for a name never goes somewhere else unless I confirmed that very change, apart from confirming the stage.
5. The stage that's written is the one that I was shown, and the last stage is exactly my draft.
6. Once I'm told that a stage is written, its zone file and its wait survive a crash.
