# Reviews

## 2027-01-08, at e3b314c

One small bug, and some questions for the owner.

### What was tried
All of it was through the built server.
- About 44,000 plans for generated zones, after a `move` or edits by hand, against a separate resolver that mixes old and new answers. No wait was short, no `move` cost mail an address, and no stage that changed or misrouted mail, lost a site or interrupted a setting lacked its flag or warning. These had aliases and wildcards, but no delegations or second zones.
- Odd text, CRLF, parentheses, a serial that wraps, a written file pasted back once and twice over, a line and a paste cut short, and a stranger.
- Three connections editing, confirming and refreshing one zone, through 15 kills. No acknowledged edit or stage was lost.
- The longest domain, 999 values of 4,000 bytes, and zones of about 900 records with hundreds of edits. The slowest `plan` took 7 seconds, for 16 stages.

### Bug: after a refresh that keeps the serial, `confirm stage` removes a record that `plan` never listed
Import a.com with this paste. The short lifetimes only save waiting.

    $TTL 1
    @ SOA ns.host.net. admin 41 2h 1h 2w 1
    @ NS ns.host.net.
    @ A 192.0.2.1
    @ MX 1 smtp.provider.net.
    @ TXT "one"

1. Send `set @ TXT "mine"` and `plan`. The stage removes "one" and adds "mine", with no warning.
2. On a second connection, `open a.com`, and `refresh` with the same paste, serial included, plus `@ TXT "v=spf1 mx -all"`.
3. Two seconds later, send `confirm stage` on the first connection.

**The right answer** is a refusal that sends her back to `plan`. README.md says that `plan` lists every record that the stage adds or removes, and NOTES.md that a change to SPF gets a warning. A new `plan` does list the SPF record's removal, and warns of it.

**The program** said "wrote a.com.zone, with serial 42", and the file has no SPF record. The first connection was never shown that record or any warning. Only the second got a NOTE.

### For the owner to decide
Each of these was seen, and may be deliberate. The ones that could hurt most come first.

1. **Should a change to the address of the domain's own name server be warned of?** With `@ NS @` as the only one, `move @ 198.51.100.7` takes the name server to the new web host, and the plan has no warning. With `@ NS ns1`, `remove ns1 A` has none either, and its mail change is "not for n.com itself". Either could take the whole domain down. NOTES.md promises a warning for changes to "the domain's name servers", but only the NS records get one.
2. **Should a paste silently undo edits that have gone live?** In a zone with short lifetimes, `mail CNAME @` and `old TXT "x"`, send `move @ 198.51.100.7` and `remove old TXT`, and confirm the first stage. Then refresh with the original zone at serial 45, as from a host that never loaded that file. The draft gets `old` and the alias back, with no NOTE, but keeps the new `@ A`. So mail now follows the site, though that's flagged. It's the ticket's rule for sets, but it reads badly beside "A refresh never loses an edit".
3. **Should there be a way back from a wrong paste?** Refreshing with a lifetime mistyped as 86400000, and at once with the right one, blocks every stage and `forget` for 1,000 days. Another client's export, if its names are relative, is accepted as this zone. `discard` doesn't undo that, `write` publishes it, and the right export is refused if its serial is lower.
4. **Should the draft override a set that she never edited?** With `* A 192.0.2.1`, `add shop A 198.51.100.7` makes stage 1 shorten the wildcard. If the host then changes the wildcard's address, the refresh gives a NOTE, and the draft puts the old address back.
5. **Should an address that arrives after `move` be pointed out?** After `move @ 198.51.100.7`, a paste that adds the old server's `@ AAAA` is taken into the draft. The plan has no warning, and IPv6 visitors stay on the old site.
6. **Should another zone's remembered MX record count?** q.com moves its MX from o.com. to a provider, and has five minutes to wait. In that time, o.com's `move` says "mail goes where it did" and goes out unconfirmed, so q.com's mail can reach the new web host.
7. **Should `refresh` have a way to keep a type that the console doesn't know?** If the host adds an HTTPS record, the whole paste is refused. Whether she leaves that line out or gives up, the next stage's file lacks the record.
8. **Should `move` make a `mail` host that an MX record already names?** With `@ MX 1 mail` leading nowhere, `@ MX 10 p.net.` and a mail SRV record for `@`, it adds `mail` at the old web address. The domain's mail then goes there first. It's flagged, and needs confirming.
9. **Should `mail NAME` reassure her about a name that it didn't follow?** In f.com, after a summary of "MAIL CHANGES for e.com", `mail e.com` says "mail goes where it did for e.com.f.com", for want of a final dot. With `shop CNAME f.com.` in e.com and f.com's MX changed, `mail shop.e.com.` says that mail goes where it did too.
