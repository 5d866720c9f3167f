# One Gown, Several Brides

A bridal shop's sharing list. The fitter lists sample gowns, and brides enter their wedding date and measurements and tick the gowns that they love. For each gown, the app finds the longest sequence of brides who could wear it in turn, draws it, and says why anyone is left out. The fitter invites them, and each accepts her place. If her date or hem then changes, she can ask to keep her gown, and the fitter approves, declines or offers her another. She can remove her details whenever no gown is held for her. NOTES.md has the rules.

    ADMIN_EMAIL=you@example.com ADMIN_PASSWORD=choose-a-password stet run --watch

Open http://127.0.0.1:8081 and sign in with those, as the first fitter. Brides create their own accounts, and `stet run` prints the mail that they'd be sent. It needs Node 22.15 or later. To check a change, run `stet prove --thorough` and `stet test --thorough --scripts`.

## What's proved, and what's only tested
| Proved | Where the proof stops |
|-|-|
| Along a whole line, the hem never gets longer. Weddings are at least the cleaning time apart, which for two that are over is the cleaning time as it was then | |
| Every bride who is invited or has accepted fits the gown's listed sizes, and the cloth that's left | |
| A place is given its bride's saved date, hem and waist, and changes or ends when they change | An earlier release may have left a lapsed invitation with old details, which goes when its line next changes |
| The sequence that the workroom is sent, and that inviting saves, is the longest that can go around the brides who have accepted. It's drawn from just those who have ticked the gown and entered their details, and aren't married, disabled, set aside or holding another gown. A retired gown takes nobody | How ties are settled, the reasons for being left out, the stage that each bride is shown at, and that the workroom lists every gown are only tested |
| No call removes or alters another bride's accepted place, except to record it as worn once her wedding is over, or for a fitter to approve her request, or to release it once she has been marked as disabled for 14 days. The mark can't be backdated or moved, and the only code that enables an account removes it | That the mark is set only when her account is disabled, that a release works once it's due, and the day that she and the fitter are told are only tested |
| The function that changes a bride's own place ends an accepted one early only if it's told to leave, and accepts one only if it's told to and the invitation hasn't lapsed. It never moves a place to another date or hem | That each mutation asks it for the right change is only tested. The store's rules would let a new mutation end or accept her own place |
| No call moves an accepted place to another date or hem, unless that's just what its bride's open request asks, and a fitter approves it or has offered her that gown. Only she makes a request, each is counted, and only a fitter makes an offer | That a mutation of hers records what she typed is proved of today's, and isn't one of the store's rules |
| Asking changes no place and no details. Whether it's refused depends only on her own place, her account and the date, and the date, hem and offer that she's then shown are just those of her open request | That the fitters are mailed, and what a refusal says, are only tested |
| A request lapses once its date has passed or her held wedding day begins, and disabling her ends it | That it ends when she gives up her place is only tested |
| After an approval or a move she holds that gown and no other, as she asked, her details and history agree, and her request is used up. No other bride has lost an accepted place, and a move costs nobody an invitation. An approval is of the very request that the fitter was shown. If a move is refused because the gown no longer qualifies, only the offer ends | That a request which fits can be approved, the reason if it doesn't, the confirming of who loses an invitation, which gowns qualify, that one which does can be taken, the order of the list, and the mail are only tested. So is holding back a due cut |
| A wedding is only recorded as worn if its bride had accepted, and it's over. No call takes an accepted wedding out of a line once its day has come, or undoes a recorded cut | |
| A fitter's cut is recorded if it's shorter than the gown is now, no bride who has accepted needs more, and she has confirmed the gown's length and everyone who would lose an invitation. Afterwards no place needs more length, and no accepted place has been lost | What she's asked to confirm, that she's asked again if it's out of date, and the names in a refusal or of those who have asked for more length are only tested |
| Each change to a bride's date or hem adds one to her count, and what it replaced to her last five entries. Removing her details adds one too, and clears those entries. Nothing else alters them | That the fitter is shown them is only tested |
| Only a bride removes her details, and they all go in one change. No date or measurement is then saved under her name, in her details, her history, her request or any line, and she has no tick on a listed gown. No call puts one back until she saves new details | That the screens then show none as hers, that her form is emptied, that a repeat of an earlier save isn't given its reply, and that nobody is mailed are only tested |
| Removing is refused just when a gown is held for a wedding of hers that isn't over. Then, or if she has no details, nothing changes. She keeps her name and her count of requests, and stays set aside. Nobody else gains a place, or loses one that hasn't lapsed | What the refusal says, and that she stays signed in, are only tested |
| A gown that she has worn keeps that wedding's date and hem, and nothing else of her. It stays as short, and needs the same cleaning. No other call takes a name off a wedding | That the other brides' turns stay the same, and how the fitter is shown a past bride, are only tested |
| Only a fitter invites, records a cut, or ends another bride's invitation before it lapses. Only the bride who is invited, or offered a gown, accepts, which closes her other places | That she's mailed is only tested. That she holds one accepted place at a time is checked on every save |
| Only a bride changes her measurements and ticks, apart from a fitter's approving her request, and only a fitter changes a gown or sets a bride aside | Who may set a name is checked on every save |
| A bride's saved measurements and requests are handed only to their owner or a fitter, and her history of changes only to a fitter. Changing one bride's saved name, details, history or requests makes no difference to what the five queries in src/privacy.stet tell another, or to their refusals | That leaves out mutations, and the copy of her details that's in a line |
| The function that tells a bride of a line gives only her own place, how many brides share the gown, how many of those marry before her, and whether it may be shorter. The compiler checks that only ten functions, the store's rules and its indexes open a row that has measurements | Any code can still compare a row with an exact guess, or search the index of who has accepted each gown. That no reply gives away more is only tested. Scenes are played with two names, two wedding dates, two sets of measurements and two histories, with and without a request, and with one that fits and one that doesn't, and every reply to the other brides has to be the same. Both versions invite the same brides, so they leave out what an invitation itself tells her (see below). Nothing checks how long a reply takes |

**Dates.** The store's rules cover every call, including any that's added later, but aren't told the shop's time zone. To them a wedding is over once its day has ended anywhere on Earth, and has come once its day has begun everywhere. A request has lapsed once it has everywhere. They count the 14 days from the earliest date on Earth to the latest, which can be up to two days short. The four functions through which today's mutations change a line are proved to the day, for the date that they're given. That each is given the shop's date is only tested. The server's clock is taken on trust: if a line is saved while it's running days ahead, a wedding can be recorded as worn for good, and a place can be released early.

**Guessing.** An invitation tells a bride that the one before her has a hem at least as long, and marries early enough. So by trying one hem or date after another, she can work out that bride's. The answers to her requests tell her as much, and so does being refused a gown that she was offered. The app only shows the fitter each bride's changes, and how many requests she has made. That relies on the fitter noticing, and doesn't link one person's several accounts. Removing her details clears her earlier entries, but not those counts.

**What removing leaves.** Backups, and old data on the server's disk that the app no longer reads, are outside it. That includes the replies to her last day's saves. A backup that's restored brings back any details that have been removed since it was made. A gown that she has worn also keeps that day and hem, which the fitter sees as "A past bride".

**Fair calls.** It's proved that a fitter's search for a listed gown's sequence isn't refused, and nor is a cut as above. Most of the rest would also be true of a server that refused everything, so src/routes.tests plays drawn steps on the server and on a plain model, which have to agree on each refusal, each sequence, each open request and who is mailed.

The proofs take Stet's store and sign-in on trust. Nothing about the page is proved. Scenes test its screens, along with stale screens, races, lost replies, crashes and a mail relay that's down or slow.

## Reading the code
Start with src/line.stet, which is a gown's line and its rules. longest.stet, planning.stet and matching.stet find the best line, state.stet and line_rules.stet have what's saved and how it may change, and access.stet says who sees what. hold.stet has the wait before a release, and history.stet a bride's changes. request.stet is a request for a new date or hem, requests.stet is what its bride can do, and answers.stet what the fitter can. removal.stet is how a bride removes her details. The screens are in site/src/.

The page uses Stet's look, data_table, uploads, dialog, menus, toasts, avatar and icons. It leaves these parts:
- **tabs,** since the gallery's three buttons filter one list, and don't switch panels.
- **range_slider,** since a waist range is two exact numbers from a tape.
- **zoomable,** since a photo is only there to recognize a gown by, and the chart fits or scrolls.
- **dialog.confirm for a cut,** which uses dialog.AlertDialog, since `confirm` drops its question if a bride's tick removes the button that asked it.
- **data_table for a sequence or the open requests,** since each is a short list that has just one order.

Photos are served as they were uploaded, with any location that the camera put in them, since this copy of Stet has no package to strip or shrink them.

## Putting it online
Stet's pages are experimental, and `stet doc KNOWN.pages` lists their known bugs.

For a hosting service, run `stet release --verify --target x86_64-linux-gnu` and then `stet deploy docker`, which adds a Dockerfile and out/backup. Ship everything in out/, and give it these settings. `stet doc DEPLOY BACKUPS` has the rest.
- HOST=0.0.0.0 serves other machines, and PORT is 8080 by default. HOSTS lists the names that people call it by, separated by commas, such as notes.example.com or a router's nas.lan or nas.fritz.box. The server refuses any other, apart from an address or a local name such as localhost.
- STET_BEHIND_PROXY=https says that a proxy in front of it handles TLS. With no proxy, as on a local network, set it to `none`. Passwords and cookies then travel unencrypted.
- DATA is the folder that it saves in, which has to be on a disk that lasts. After the first start, set DATA_THERE=1, so that it won't start empty if that disk is missing. Back it up with `out/backup --from FOLDER --to NEW_FOLDER`, and never with cp.
- TZ is the shop's time zone, such as Europe/London, which decides when a wedding day is over, and when a place can be released.
- ADMIN_EMAIL and ADMIN_PASSWORD add an admin. Use an address that's yours, since its mail can reset the password. If no admin can sign in, a new address adds another. Admins can demote or disable each other.
- SMTP is the mail relay's HOST:PORT, and SMTP_LOGIN is user:password@HOST if it needs a login. MAIL_FROM is the sender's address, and SITE_URL is where a mail's links lead.
