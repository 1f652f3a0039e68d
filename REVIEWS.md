# Reviews

## 2027-01-08, at e3b314c

One small bug, and some questions for the owner.

### What was tried
All of it was through the built server.
- About 44,000 plans for generated zones, after a `move` or edits by hand, against a separate resolver that mixes old and new answers. No wait was short, no `move` cost mail an address, and no stage that changed or misrouted mail, lost a site or interrupted a setting lacked its flag or warning. These had aliases and wildcards, but no delegations or second zones.
- Odd text, CRLF, parentheses, a serial that wraps, a written file pasted back once and twice over, a line and a paste cut short, and a stranger.
- Three connections editing, confirming and refreshing one zone, through 15 kills. No acknowledged edit or stage was lost.
- The longest domain, 999 values of 4,000 bytes, and zones of about 900 records with hundreds of edits. The slowest `plan` took 7 seconds, for 16 stages.

### Bug: after a refresh that keeps the serial, `confirm stage` removes a record that `plan` never listed
Import a.com with this paste. The short lifetimes only save waiting.

    $TTL 1
    @ SOA ns.host.net. admin 41 2h 1h 2w 1
    @ NS ns.host.net.
    @ A 192.0.2.1
    @ MX 1 smtp.provider.net.
    @ TXT "one"

1. Send `set @ TXT "mine"` and `plan`. The stage removes "one" and adds "mine", with no warning.
2. On a second connection, `open a.com`, and `refresh` with the same paste, serial included, plus `@ TXT "v=spf1 mx -all"`.
3. Two seconds later, send `confirm stage` on the first connection.

**The right answer** is a refusal that sends her back to `plan`. README.md says that `plan` lists every record that the stage adds or removes, and NOTES.md that a change to SPF gets a warning. A new `plan` does list the SPF record's removal, and warns of it.

**The program** said "wrote a.com.zone, with serial 42", and the file has no SPF record. The first connection was never shown that record or any warning. Only the second got a NOTE.

### For the owner to decide
Each of these was seen, and may be deliberate. The ones that could hurt most come first.

1. **Should a change to the address of the domain's own name server be warned of?** With `@ NS @` as the only one, `move @ 198.51.100.7` takes the name server to the new web host, and the plan has no warning. With `@ NS ns1`, `remove ns1 A` has none either, and its mail change is "not for n.com itself". Either could take the whole domain down. NOTES.md promises a warning for changes to "the domain's name servers", but only the NS records get one.
2. **Should a paste silently undo edits that have gone live?** In a zone with short lifetimes, `mail CNAME @` and `old TXT "x"`, send `move @ 198.51.100.7` and `remove old TXT`, and confirm the first stage. Then refresh with the original zone at serial 45, as from a host that never loaded that file. The draft gets `old` and the alias back, with no NOTE, but keeps the new `@ A`. So mail now follows the site, though that's flagged. It's the ticket's rule for sets, but it reads badly beside "A refresh never loses an edit".
3. **Should there be a way back from a wrong paste?** Refreshing with a lifetime mistyped as 86400000, and at once with the right one, blocks every stage and `forget` for 1,000 days. Another client's export, if its names are relative, is accepted as this zone. `discard` doesn't undo that, `write` publishes it, and the right export is refused if its serial is lower.
4. **Should the draft override a set that she never edited?** With `* A 192.0.2.1`, `add shop A 198.51.100.7` makes stage 1 shorten the wildcard. If the host then changes the wildcard's address, the refresh gives a NOTE, and the draft puts the old address back.
5. **Should an address that arrives after `move` be pointed out?** After `move @ 198.51.100.7`, a paste that adds the old server's `@ AAAA` is taken into the draft. The plan has no warning, and IPv6 visitors stay on the old site.
6. **Should another zone's remembered MX record count?** q.com moves its MX from o.com. to a provider, and has five minutes to wait. In that time, o.com's `move` says "mail goes where it did" and goes out unconfirmed, so q.com's mail can reach the new web host.
7. **Should `refresh` have a way to keep a type that the console doesn't know?** If the host adds an HTTPS record, the whole paste is refused. Whether she leaves that line out or gives up, the next stage's file lacks the record.
8. **Should `move` make a `mail` host that an MX record already names?** With `@ MX 1 mail` leading nowhere, `@ MX 10 p.net.` and a mail SRV record for `@`, it adds `mail` at the old web address. The domain's mail then goes there first. It's flagged, and needs confirming.
9. **Should `mail NAME` reassure her about a name that it didn't follow?** In f.com, after a summary of "MAIL CHANGES for e.com", `mail e.com` says "mail goes where it did for e.com.f.com", for want of a final dot. With `shop CNAME f.com.` in e.com and f.com's MX changed, `mail shop.e.com.` says that mail goes where it did too.

## 2027-01-08, a second look, at 139dcb7

Three small bugs, and five more questions. Two of the bugs need one imported zone inside another.

### What was tried
All of it was through the built server, and in places that the review above left out.
- About 82,000 plans for generated pairs of zones, side by side or one inside the other, with delegations, after a `move` or edits by hand. Against a separate resolver, no MX route in either zone changed unflagged, no wait was short, and no site was lost without a warning. No `move` cost an MX host an address, or changed anything when repeated. The resolver lets the inner zone answer, as NOTES.md does. Stray warnings weren't compared, and loops between zones came up only 23 times.
- Another zone's MX record arriving by a refresh or a stage, between `plan` and `confirm stage`, and then a restart and a `forget`. The mail change came and went when it should.
- Data saved in the middle of a wait by the builds at 6638579 and 4356f35. The draft, the wait and `discard` all carried over.
- Each data file cut short, emptied, removed or changed by a bit, and a second server on the same data. The server either had the draft and its wait, or refused to start.
- The zones folder moved away or reached through a link, a zone file replaced or linked, and an export in BIND's own layout.
- 9,999 zones that share one mail host, where `plan` took 0.1 seconds. With 900 aliases into a delegation of 20 name servers, it took 2.4.

Each zone below begins with `$TTL 1h`, `@ SOA ns.host.net. admin 41 2h 1h 2w 30m` and `@ NS ns.host.net.`.

### Bug 1: "(same servers)" is said of a change that cuts off the domain's mail
1. Import sub.a.com, with `mail A 192.0.2.9`.
2. Import a.com, with `sub NS ns.host.net.` and `@ MX 10 mail.sub`.
3. Send `remove sub NS` and `plan`.

**The right answer** has no "(same servers)", as when sub.a.com isn't imported. README.md keeps that mark for MX hosts that come to the same addresses, and with the delegation gone, no sender can find a.com's only one.

**The program** ends the edit's reply and the plan with "MAIL CHANGES for a.com (same servers)", and shows this:

    mail change for a.com.
      from MX 10 mail.sub.a.com. -> delegated to ns.host.net.
      to   MX 10 mail.sub.a.com. -> NO ADDRESS (same servers)

It does warn that the host has no address. These two get the mark with no warning in the edit's reply:
- `set sub NS ns.other.net.` in place of the removal.
- With `mail.sub A 192.0.2.5` in place of the delegation, `add sub NS ns.host.net.`, which sends mail from 192.0.2.5 to 192.0.2.9. In that zone, `set mail.sub A 198.51.100.7` also goes "from ... 192.0.2.5", "to ... 198.51.100.7 (same servers)".

NOTES.md says that the inner zone answers "delegated or not", but the mark reassures her about the very change that she has to judge.

### Bug 2: an MX record that a delegation hides blocks `move` in the inner zone
1. Import p.com, with `sub NS ns.host.net.` and a leftover `sub MX 10 sub`.
2. Import sub.p.com, with `@ A 192.0.2.1` and `@ MX 1 smtp.provider.net.`.
3. Send `move @ 198.51.100.7`, and then `set @ A 198.51.100.7`.

**The right answer** to each is "mail goes where it did". The leftover is never served. NOTES.md says that the inner zone answers for the name, and `lookup sub MX` in p.com says that it's delegated.

**The program** refuses the move: "the mail host sub.p.com. would change its addresses, because of p.com's records". The `set` ends "MAIL CHANGES for sub.p.com, but not for sub.p.com itself", while `mail @` says "mail goes where it did for sub.p.com".

### Bug 3: in a domain called autoconfig.io, `move` leaves a service that isn't mail on the old server
Import autoconfig.io, with `@ A 192.0.2.1`, `@ MX 1 smtp.provider.net.` and `_sip._tcp SRV 0 0 5060 @`. Send `move @ 198.51.100.7`.

**The right answer** changes only `@ A`, as it does for the same zone under another name. NOTES.md's rule 11 says that `move` changes nothing but what its four steps say, and this isn't a mail SRV record.

**The program** also adds `mail A 192.0.2.1`, points `_sip._tcp` at it, and warns that a mail setting changes at each of the three names. Few clients will have such a domain.

### The first review's bug, without a refresh
After its step 1, a second connection can `forget` the zone, import it with the same serial and the SPF record, and send `set @ TXT "mine"`. The first connection's `confirm stage` then removes the record that it was never shown.

### For the owner to decide
Each of these was seen, and may be deliberate. The ones that could hurt most come first.

10. **Should a stage overwrite a zone file that's newer than it?** After a stage with serial 42, the file was replaced by one with serial 50, a new MX record and a DKIM key. The next `confirm stage` wrote serial 43 over it, with the old MX record and no key, and gave no warning. `import` does compare serials with that file.
11. **Should `forget` drop what a refresh knew?** With the file at serial 43, refresh with serial 60 and a new MX record, and `forget` the zone. Importing the file is then accepted. The next stage has serial 44 and the old MX record, with no mail confirmation. That's the harm that the refusal of stale imports is for.
12. **Should losing SPF that came by a wildcard or an alias get a warning?** With `* TXT "v=spf1 -all"`, `add shop A 192.0.2.5` leaves `shop` with no SPF record. Replacing `news CNAME @` by an address likewise takes the domain's SPF record from `news`. Neither gets the mail-setting warning, and nor does pointing `_spf CNAME` at another provider when the domain's SPF record includes that name.
13. **Should a zone file be allowed to be a link to the name server's own?** If it leads out of the zones folder, the import is accepted, and the trouble only shows once a stage is confirmed. The reply says to use `write`, and only the log says that the link is the cause. Linking the whole folder works.
14. **Should she have to confirm a change whose "from" and "to" read the same?** In e.com, with `@ MX 1 p.net.` and `@ MX 20 backup`, where `backup` doesn't exist, `add * TXT "hello"` says "MAIL CHANGES for e.com". Both lines have "MX 20 backup.e.com. -> NO ADDRESS", and nothing says what differs.
