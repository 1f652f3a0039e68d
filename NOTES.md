# Notes

## Rules that always hold
1. Within a zone, an alias never leads back to itself, even through a wildcard, in my draft or in any stage. No edit or stage makes a new loop through my other zones' live records either.
2. An alias never shares its name with another record.
3. I'm never told that the next stage is safe while someone may still remember an answer that the last one, or a refresh, replaced. Shortening a lifetime doesn't shorten that wait.
4. Mail for a name never goes somewhere else unless I confirmed that very change, apart from confirming the stage. Nor does a stage change a mail host that another imported zone uses, by what's live there when I confirm it. My own MX hosts are followed out through one other imported zone and back.
5. The stage that's written is the one that I was shown, and adds and removes exactly the records that `plan` listed for it. The last stage is exactly my draft.
6. Once I'm told that a stage is written, its zone file and its wait survive a crash.
7. No stage, or wait after one, loses a name's mail or sends it to a place that's neither its old one nor the draft's, unless the plan warns of that. That goes for senders with IPv4, IPv6 or both.
8. A name that has an IPv4 address both live and in the draft keeps one in every stage and wait, unless that stage warns that it "may be unreachable". Likewise for IPv6. Leaving the zone, by an alias or a delegation, counts as having both.
9. A mail name, a mail SRV record or an SPF record that comes to the same addresses live and in the draft does so in every stage and wait, unless that stage warns that it "may be interrupted".
10. `move` changes nothing but what its four steps say, and repeating it changes nothing. After a `move` alone, every MX record, mail name, mail SRV record and SPF record keeps any addresses that it came to, in every stage and wait.
11. A refresh never loses an edit in my draft, and a pasted record that the draft takes is in every later stage until I edit it. Pasting what's already live changes nothing.
12. No stage is confirmed over a readable zone file that's ahead of the live zone.
13. "(same servers)" never marks a change that takes a mail host's delegation away or elsewhere.

## Other rules

### Importing and editing
- An import needs an SOA record, an NS record for the domain, and quotes around text. A line that can't be read refuses the whole file. Comments aren't kept.
- An import is refused if its serial is behind that of a readable zone file that's left for the domain. It leaves no wait, so if a lifetime was shortened elsewhere just before, import the zone with the old one.
- A failed `open` or `import` leaves no zone open.
- Records with the same name and type are a set, and share a lifetime. An import gives them the longest. An edit with no TTL keeps theirs, and a new set gets an hour.
- `set` swaps a name's addresses for an alias, or the reverse, but never removes another type for one. The SOA record can't be edited.
- At the console, a name that ends in the domain needs no final dot. Any other target that has a dot in it needs one, and an address isn't a target.

### `move`
`move NAME ADDRESS...` is one edit, all or nothing. The old addresses are NAME's live ones. Its four steps are:
1. NAME's A and AAAA records become exactly the given addresses.
2. Each mail name whose aliases lead to NAME gets the old addresses instead, unless it leads through another mail name.
3. Each MX record and mail SRV record whose host still leads to NAME is pointed at the old host, and a NOTE says so. That's `mail`, if it has exactly the old addresses or doesn't exist even by a wildcard, and otherwise the first unlisted name of `mail2`, `mail3` and so on.
4. Each SPF `a` term that still leads to NAME becomes `ip4:` and `ip6:` terms for the old addresses.

- Records keep the lifetimes of those they replace. A mail name that a wildcard answered is a new set, and a name with only names under it counts as listed.
- It's refused for a mail name, a wildcard, or a name that lacks addresses of its own either live or in the draft. A delegation's glue isn't its own.
- It's refused if another zone's records would take an MX host along. That's only so if the host leads to NAME or the move itself changes it, and not for an earlier edit.
- It's refused if the hosts that it makes would cost mail an address, as by hiding a wildcard, if an SPF record would outgrow its quota, or if the zone couldn't hold NAME's old addresses and the new hosts at once.

### `refresh`
- The paste becomes the live zone, SOA included, and no file is written. For each set, the draft takes the paste's, or its absence, if it agreed with the old live zone, lifetime included. So an edit that's wholly live is no longer an edit. Otherwise the draft's set stays, and a NOTE says so if the paste's differs from both. The zone that `discard` goes back to is updated in the same way.
- It's refused if the paste can't be read, or if the edits and the paste together would make an alias loop or share its name, or go over a quota.
- It starts the wait that a stage with the same changes would, which holds up `forget` too. Its changes to mail need no confirmation, since they're already served, but a stage that undoes one does.
- After a refresh that changes anything, `write` works even if no stage has been confirmed. It restarts the longer of the last stage's wait and that of any refresh since.
- A refresh that leaves the draft matching what's live ends the move, so `discard` goes back no further. One that clashes with the zone that `discard` goes back to goes ahead, and `discard` is refused while the clash lasts.

### Waits and zone files
- No stage goes out before its safe time, even for an unrelated change. A wait starts when the file is written. `forget` is refused until the last wait is over, and leaves the file.
- Records in transit get a lifetime of at most five minutes. A new name also waits for its absence to be forgotten, by the SOA's minimum.
- If the file of a stage or a `write` can't be written, or the start of its wait can't be saved, the reply says which, and nothing more goes out until `write`, or a restart, has written it.
- `confirm stage` and `write` are refused while the zone file's serial is ahead of the live one. That refusal comes before those for a stale plan, a wait or unconfirmed mail. A file that an import would refuse counts as unreadable, and a serial that's exactly half way round from the file's isn't behind it.

### The order of stages
- Mail's order comes first. A host that mail is moving to is set up a stage before, and one that mail is leaving changes a stage after. So if it's both, the one name's mail leaves, the host changes, and then the other's arrives. An alias that's turned around takes two stages.
- The plan has a warning where it can't keep those changes apart: when they wait for each other, the stage between wouldn't be a valid zone, or it would take more than eight stages. A stage between is also left out if it would put mail at risk and a single switch wouldn't, and that switch may still be warned of. A stage whose aliases could only loop with remembered ones gets a warning, and isn't refused.
- Apart from the domain itself, a name with no MX record is only given such stages if its mail could stray without them, and they clash with no others.
- Sites come second. Where the next stage could leave a name with no address, one goes before it that holds some changes back: a site's new host comes before its alias, and the old one goes after. A site gives way, with a warning, if that would clash with mail's order, put any more names' mail at risk, not be a valid zone, or need a change that's more than eight stages off.
- Mail names, mail SRV records and SPF records come third, and get a stage in the same way, which gives way to both mail and sites. Where every MX record at a name keeps its addresses, each is ordered as a mail SRV record is, but its only warning is that of stray mail.
- Each stage is planned from what's live then, so a name that gains an address partway through a move keeps it from there on, and a mail setting that reaches the draft's addresses keeps those.
- IPv4 and IPv6 are each judged alone, so a name that trades one for the other gets no stage and no "may be unreachable".
- A name that takes over from a wildcard, or leaves its place to one, gets or loses all its records in one stage.

### Mail changes
- A name with no MX record takes mail at its address. So moving it needs a mail confirmation, and it gets stray warnings.
- A mail route includes preferences, the aliases on the way, the hosts' addresses, and a delegation's name servers, each followed by any addresses that this zone gives it. Whether a host with no address exists isn't part of it, but an alias on the way to no address is. One zone's names with the same old and new route share a confirmation.
- Confirmations belong to one connection and one stage. They can be given during the wait, and are lost on leaving, on opening a zone, or when `plan` finds that the stage's mail changes, with their marks, are no longer the same.
- "(same servers)" needs MX records on both sides, and at least one address or outside host. The summary has it if the domain's own change does, and so does each change for a name with its own MX record, live or in the draft, in this zone or another. `mail NAME` never has it. A host's addresses in another imported zone count for it. But a zone inside the open one only counts while the open zone delegates it, or a name above it, and the change leaves that delegation and its glue alone, lifetimes apart. Otherwise the mark is judged as if that zone weren't imported, and that zone's own mail only has it where its hosts are the same both with the zone and without it.

### Warnings
- Changes to SPF, DKIM, DMARC, mail clients' settings and the domain's name servers get a warning but need no confirmation. So do a change to what such a setting's alias or SRV record leads to, a mail name whose live addresses change, an alias to nothing, and a mail host with no address.
- An edit's reply has only the warnings that the draft didn't already have, but repeats that of a mail host with no address if the edit makes its name come or go. `mail` and `plan` have them all.
- A host in the domain's own live NS records "changes its addresses" if it comes to others in the draft, through any aliases and wildcards, loses them all, gains its first, or leaves the zone at another name. Under a delegation, it's compared by that delegation's servers and its own glue.
- An SPF record changes if its text does, or one of its `a` or `mx` terms does. A term, whether it's bare or names a host, is compared by the addresses that it comes to, or the name at which it leaves the zone. So a new mail provider changes `mx`, and a new preference or alias alone doesn't. With no MX record, `mx` stands for nothing.
- For "may be interrupted", an SPF record comes to all the addresses that its terms cover, with their prefix lengths and whatever their qualifiers. An SRV record goes on as the one with its priority, weight and port, and its whole set is judged too. A name that leaves the zone counts as the name that it leaves at. What comes to no address can't be interrupted.
- Old and new aliases that together lead through more than 34 names count as sending mail astray.
- In a warning, `*` and `?` each stand for the unlisted names under a name.

### Between zones
- An MX host is followed through the aliases of the open zone and one other, but not through a third zone's. A name that's within both is answered by the inner one, delegated or not. A route only shows its way through the other zone if it comes back. Mail names, SRV records and SPF terms stop at the zone's edge.
- A loop through other zones is new unless the live zone, or for an edit the draft, has that very one. So an alias may lead into a live loop, but a live loop can't be rerouted. `discard` counts as an edit, and so does what a refresh does to the draft, with the paste as the live zone. So an import or a paste may bring a loop by itself. A stage is checked when it's confirmed, and not by `plan`.

### Quotas
- A connection ends after anything but a valid `login` as its first line, a line over 8 KiB, a paste over 1 MiB, or an idle hour (a minute before logging in).
- The server holds 10,000 zones. Each has at most 1,000 records and 2,000 names, counting the empty ones between; 20 records of one type at a name (200 for TXT); 4 KiB for a value; 16 aliases in a row; and 250 bytes for its domain.
