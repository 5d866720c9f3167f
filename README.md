# One Gown, Several Brides

This is a web app for a bridal shop that lets several brides wear one sample gown in turn. A hem can be shortened for the next bride, but cut cloth can't be put back, so the order matters.

The shop's fitter lists the gowns. Brides enter their wedding date and measurements, and tick the gowns that they love. For each gown, the app finds the longest sequence of brides who could wear it, draws that, and says why anyone is left out. The fitter invites them, and each accepts her place. If her date or hem then changes, she can ask to keep her gown, and the fitter approves, declines or offers her another. She can remove her details whenever no gown is held for her.

SPEC.md is the owner's brief, and NOTES.md has the rules that aren't given here.

## Trying it
You need Stet, and Node 22.15 or later. Run this command from the project's top folder, and wait until it prints `Open http://127.0.0.1:8081`.

    ADMIN_EMAIL=you@example.com ADMIN_PASSWORD=choose-a-password stet run --watch

Those settings make you the first fitter. You'll play a bride too, so use an ordinary browser window for the fitter and a private one for her.

1. **The fitter lists a gown.** Open http://127.0.0.1:8081, and sign in as `you@example.com` with the password `choose-a-password`. Press "List a gown". Enter `Iris` for its name, `155` for its length, `7` for its cleaning time, and `66` and `74` for its smallest and largest waists. Press "Add to the list".
2. **A bride asks to join.** Open the same address in the private window, and press "Create an account". Enter `ann@example.com`, the name `Ann` and the password `a-wedding-in-june`. Press "Join".
3. **She gets her joining code.** A real shop's server would email it to her. This one has no mail relay, so it prints each mail in the terminal where you started it. Her code is on the second of these lines, though yours will differ. Enter it under "Code", and press "Join" again.

       mail: not sent, to "ann@example.com": "Your code to join"
       mail:   kc5i-rc8s-4njc

4. **She enters her details.** Press "Add my details". Choose any wedding date in the next five years, enter `146` for her hem and `70` for her waist, and press "Save my details".
5. **She ticks the gown.** Press "See the gowns", and then the heart on Iris.
6. **The fitter invites her.** The fitter's window now says "There's a place for Ann." Press "Invite 1 bride". The terminal prints the invitation that she would be mailed.
7. **She accepts.** Her window now says "You're invited to wear Iris." Press "Answer now", and then "Accept my place". It says "Iris is yours for the day", and the fitter sees her as "Accepted".

Press Ctrl-C to stop the server. What you entered is saved in the folder data/, so delete that to start afresh.

To check a change to the code, run `stet prove --thorough` and then `stet test --thorough --scripts`.

## What's proved, and what's only tested
A gown's *line* is the brides who have worn it, have accepted it or are invited to it. Each of the last two has a *place*. A bride who has accepted can make a *request* for a new date or hem, and the fitter may answer it with the *offer* of another gown. An offer isn't a place, so the rules about places only protect it where they say so.

Stet's prover shows that a rule holds for every input, where a test tries only some. In short, these things are proved of the server:
- Along a line, the hem never gets longer, and there's time to clean the gown between weddings.
- The sequence that the fitter is sent is the longest that fits around the brides who have accepted.
- No newcomer or cut costs a bride the place that she has accepted. Someone else can only move it as she has asked, or release it once she has been marked as disabled for 14 days.
- A bride's saved measurements and requests are handed only to her or a fitter. She can still work out another's hem or date by trial and error, as Guessing explains below.

The proofs take Stet's store and sign-in on trust. **The screens, all mail, and the wording of refusals and reasons are only tested.** So are stale screens, races, lost replies, crashes, and a mail relay that's down or slow. That the server accepts what it should is mostly only tested too.

The tables below give each proved rule exactly, beside what its proof leaves out, and Limits has what applies to several.

### Lines and sequences
| Proved | Not proved |
|-|-|
| Along a line, the hem never gets longer, and weddings are at least the cleaning time apart. Two past weddings go by the cleaning time as it was then | |
| A bride who has a place fits the gown's listed sizes, and the cloth that's left | |
| A place has its bride's saved date, hem and waist, and changes or ends when they change | An earlier release may have left a lapsed invitation with old details. It goes when its line next changes |
| The sequence that the workroom is sent, and that inviting saves, is the longest that fits around the brides who have accepted | How ties are settled, whether a bride is shown as proposed, invited or accepted, and that every gown is listed are only tested |
| That sequence is chosen from just the brides who have ticked the gown and entered their details, and aren't married, disabled, set aside or holding another gown. A retired gown takes nobody new | |
| Each row that the fitter is sent for a gown is marked as set aside just when its bride is | That the screen then says so, with her other reason and "Put back", is only tested |

### Places and cuts
| Proved | Not proved |
|-|-|
| Only a fitter invites, changes a gown, records a cut, sets a bride aside, or withdraws another bride's invitation | |
| Only the bride who is invited, or offered a gown, can accept it. That closes her other places | That she holds one accepted place at a time is checked on every save |
| Before her wedding is over, nobody else can change or end a bride's accepted place, with two exceptions. A fitter can approve her request, or release her place once she has been marked as disabled for 14 days | That a release works once it's due, and the day that she and the fitter are told, are only tested |
| That mark can't be backdated or moved, and enabling her removes it | That it's only set when her account is disabled is only tested |
| Disabling a bride whose place could be released marks her warning as unsent, and the fitter is sent that mark with her turn. Nobody who is signed in can clear it, except by enabling her | That the warning is tried until it's sent, that only the relay's taking it clears the mark, and that the workroom and the release's confirmation show the mark are only tested |
| The code that changes a bride's own place accepts it only when told to, before the invitation lapses. It ends an accepted place early only when told to | That each of her actions tells it the right thing is only tested |
| A wedding is recorded as worn only if its bride had accepted, and it's over. An accepted wedding stays in the line from its day on | |
| A cut is recorded if it shortens the gown, no bride who has accepted needs more, and the fitter has confirmed the gown's length and the name of every bride who would lose a place or an offer | What she's asked to confirm, that she's asked again if the length has changed, and when a cut is shown as due are only tested |
| After a cut, no place needs more length, and no accepted place has been lost. A recorded cut is never undone | |
| After a cut, no open offer of that gown needs more length, and every other offer stands. Nobody has lost an invitation or an offer unless the confirmation had her name | That a bride who loses an offer keeps her request as it was is only tested. So is who a gown's screen says has been offered it |

### Requests
| Proved | Not proved |
|-|-|
| Only a bride makes a request. It has the date and hem that she sent, and adds one to her count. Only a fitter makes an offer | That her count stays when a request ends is only tested. So is that making or ending an offer leaves her request as it was |
| Asking changes no place and no details. Whether it's refused depends only on her own place, her account, what she asks and today's date. She's then shown just what she asked, and any offer | |
| A request lapses once its date has passed or her held wedding day begins. Disabling her ends it | That it ends when she gives up her place is only tested |
| An accepted place moves only to the date and hem that its bride's open request asks, and only if a fitter approves it or has offered her that gown. An approval is of the very request that the fitter was shown | That a request which fits can be approved, that the fitter confirms who loses an invitation, and the order of the list are only tested |
| After an approval or a move she holds that gown and no other, her details match it, and her request is used up. Nobody else has lost an accepted place, and a move costs nobody an invitation | Which gowns can be offered, and that a good offer can be taken, are only tested |
| If an offered gown no longer qualifies when she takes it, her place, details and ticks stay as they were | |

### Her details
| Proved | Not proved |
|-|-|
| Only a bride changes her details and ticks, apart from a fitter's approving her request | Who may set a name is checked on every save |
| Each change of date or hem adds one to her count of changes, and the old entry to her last five. Removing her details adds one too, and clears those entries. Nothing else alters them | |
| Only she removes her details. In one step her date, hem and waist go, with her earlier entries, her request and her ticks, and she's taken out of every line that's found to name her. No date or measurement comes back until she saves new details | **Finding the lines that name her is only tested,** which includes the gowns that she has worn. So is that a repeat of an earlier save doesn't show her old details, and that what she had typed goes from every tab |
| Removing is refused just when a gown is held for a wedding of hers that isn't over. Then, or if she has no details, nothing changes | |
| After removing, she keeps her name and stays set aside. Nobody else gains a place, or loses one that hasn't lapsed | That she stays signed in, and keeps her count of requests, is only tested |
| When her name comes off a worn wedding, just its date and hem stay. The gown stays as short, and needs the same cleaning. Only her own removal takes her name off | That the other brides' turns stay the same is only tested |

### Privacy
| Proved | Not proved |
|-|-|
| A bride's saved details and requests are handed only to her or a fitter, and her history of changes only to a fitter. The compiler checks that only eleven functions, and the store's own rules and indexes, open a row that has measurements. One of them asks for no user, and just tells the mail whether a gown is still held for her | Other code could still compare a row with an exact guess, or look up who has accepted a gown |
| Changing one bride's saved name, details, history, requests or count of removals makes no difference to what another can read, through the six queries in src/privacy.stet | That leaves out the replies to her saves and answers, and the copy of the details that's in a line |
| Of a line, a bride is given only her own place, how many brides share the gown, how many of those marry before her, and whether it may be shorter | |

That no reply gives away more is only tested. Those tests change one bride's name, date, measurements, history and request, and every reply to the others has to stay the same. They invite the same brides each time, so they leave out what an invitation itself gives away (see Guessing). Nothing checks how long a reply takes.

### Limits
**Refusals.** Most of these rules would also be true of a server that refused everything. It's proved that a fitter's search for a sequence isn't refused, and nor is a cut, a request or a removal that's allowed above. For the rest, src/routes.tests plays random steps on the server and on a plain model. They have to agree on each refusal, each sequence, each due cut, each open request and who is mailed.

**Dates.** Today's changes to a line are proved to the day, but that they're given the shop's date is only tested. The store's rules also cover code that's added later, but don't know the shop's time zone. So they allow for any zone on Earth, and their count of 14 days can be up to two days short. The server's clock is taken on trust. If it runs days ahead, a wedding can be recorded as worn for good, and a place can be released early.

**Mail.** A warning counts as sent once the relay has taken it. The app can't tell whether a mail that the relay took was delivered. Nor can it tell whether a bride was warned if she was disabled before it kept track of warnings, and the workroom never shows hers as unsent. Enabling her and disabling her again warns her, and starts her 14 days afresh. Each request mails every fitter, and nothing limits how often a bride asks. An invitation that was waiting for the relay is still sent after she removes her details.

**Guessing.** An invitation tells a bride that the one before her has a hem at least as long, and marries early enough. So by trying one hem or date after another, she can work out that bride's. The answers to her requests tell her as much, and so does being refused a gown that she was offered. The app only shows the fitter each bride's changes, and how many requests she has made, and refuses or ranks nobody for them. That relies on the fitter noticing, and doesn't link one person's several accounts. Removing her details clears her earlier entries. Her counts are kept, but the fitter sees neither until she comes back.

**What removing leaves.** Backups, and old data on the server's disk that the app no longer reads, are outside it. That includes the replies to her last day's saves. A backup that's restored brings back any details that have been removed since it was made. A gown that she has worn also keeps that day and hem, which the fitter sees as "A past bride".

## Reading the code
The server is in src/, and the screens are in site/src/. Start with src/line.stet, which is a gown's line and its rules.

| To learn | Read, in src/ |
|-|-|
| How the longest sequence is found | matching.stet, planning.stet and longest.stet |
| What's saved | state.stet |
| How that may change | state/rules.stet, which has a function for each rule, and line_rules.stet |
| Who may see what | access.stet, and privacy.stet for its proof |
| What a bride does | wedding.stet, gallery.stet, places.stet and removal.stet |
| What a fitter sees | workroom.stet, brides.stet and history.stet |
| What a fitter does | gowns.stet, invitations.stet, cuts.stet, and hold.stet for releasing a place |
| How a request for a new date or hem works | request.stet for the record, asking.stet for the bride's side, answers.stet for the fitter's, and promises.stet for what granting it promises her |
| What's mailed | notices.stet |

The page uses Stet's look, data_table, uploads, dialog, menus, toasts, avatar and icons. It leaves these parts:
- **tabs,** since the gallery's three buttons filter one list, and don't switch panels.
- **range_slider,** since a waist range is two exact numbers from a tape.
- **zoomable,** since a photo is only there to recognize a gown by, and the chart fits or scrolls.
- **dialog.confirm for a cut,** which uses dialog.AlertDialog, since `confirm` drops its question if a bride's tick removes the button that asked it.
- **data_table for a sequence, a gown's offers or the open requests,** since each is a short list that has just one order.

Photos are served to anyone who joins just as they were uploaded, with any location that the camera put in them, since this copy of Stet has no package to strip or shrink them.

## Putting it online
Stet's support for web pages is experimental, and has known bugs.

For a hosting service, run `stet release --verify --target x86_64-linux-gnu` and then `stet deploy docker`, which adds a Dockerfile and out/backup. Ship everything in out/, and give it these settings.
- HOST=0.0.0.0 serves other machines, and PORT is 8080 by default. HOSTS lists the names that people call it by, separated by commas, such as notes.example.com or a router's nas.lan or nas.fritz.box. The server refuses any other, apart from an address or a local name such as localhost.
- STET_BEHIND_PROXY=https says that a proxy in front of it handles TLS. With no proxy, as on a local network, set it to `none`. Passwords and cookies then travel unencrypted.
- DATA is the folder that it saves in, which has to be on a disk that lasts. After the first start, set DATA_THERE=1, so that it won't start empty if that disk is missing. Back it up with `out/backup --from FOLDER --to NEW_FOLDER`, and never with cp.
- TZ is the shop's time zone, such as Europe/London, which decides when a wedding day is over, and when a place can be released.
- ADMIN_EMAIL and ADMIN_PASSWORD add an admin. Use an address that's yours, since its mail can reset the password. If no admin can sign in, a new address adds another. Admins can demote or disable each other.
- SMTP is the mail relay's HOST:PORT, and SMTP_LOGIN is user:password@HOST if it needs a login. MAIL_FROM is the sender's address, and SITE_URL is where a mail's links lead.
