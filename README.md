# One Gown, Several Brides

A bridal shop's sharing list. The fitter lists sample gowns, and brides enter their wedding date and measurements and tick the gowns that they love. For each gown, the app finds the longest sequence of brides who could wear it in turn, draws it, and says why anyone is left out. The fitter invites them, and each accepts her place. NOTES.md has the rules.

    ADMIN_EMAIL=you@example.com ADMIN_PASSWORD=choose-a-password stet run --watch

Open http://127.0.0.1:8081 and sign in with those, as the first fitter. Brides create their own accounts, and `stet run` prints the mail that they'd be sent. It needs Node 22.15 or later. To check a change, run `stet prove --thorough` and `stet test --thorough --scripts`.

## What's proved, and what's only tested
| Proved | Only tested |
|-|-|
| Every bride who is invited or has accepted fits the gown. Nobody before her has a shorter hem, or marries less than the cleaning time before her | That her place has the details that she last entered. That it goes by the gown's listed sizes is checked on every save |
| Of the brides who are considered for a gown, no other choice makes a longer sequence around those who have accepted | Who is considered, how ties are settled, and the reasons for being left out |
| No call removes or alters another bride's accepted place, except to record it as worn, or for a fitter to release it once her account is disabled | That the date by which a place counts as worn is the shop's |
| Only a fitter invites, and only the invited bride accepts | That she's mailed. That she holds one accepted place at a time is checked on every save |
| No call undoes a recorded cut, or forgets a wedding that the gown was worn at | When the fitter may record a cut |
| Only a bride changes her measurements and ticks, and only a fitter changes a gown | |
| A bride's saved measurements are handed only to their owner or a fitter, and the compiler checks that only four functions and the store's rules open a row that has any | That no reply gives them away, including what a bride is told of a gown's line. One scene is played with two sets of measurements, and every reply to the other brides has to be the same |

Nothing about the page is proved. Scenes test its screens, along with stale screens, races, lost replies and crashes.

## Reading the code
Start with src/line.stet, which is a gown's line and its rules. longest.stet and planning.stet find the best line, state.stet has what's saved and how it may change, and access.stet says who sees what. The screens are in site/src/.

The page uses Stet's look, data_table, uploads, dialog, menus, toasts, avatar and icons. It leaves these parts:
- **tabs,** since the gallery's three buttons filter one list, and don't switch panels.
- **range_slider,** since a waist range is two exact numbers from a tape.
- **zoomable,** since a photo is only there to recognize a gown by, and the chart fits or scrolls.
- **data_table for a sequence,** which is a short list that has just one order.

Photos are served as they were uploaded, with any location that the camera put in them, since this copy of Stet has no package to strip or shrink them.

## Putting it online
Stet's pages are experimental, and `stet doc KNOWN.pages` lists their known bugs.

For a hosting service, run `stet release --verify --target x86_64-linux-gnu` and then `stet deploy docker`, which adds a Dockerfile and out/backup. Ship everything in out/, and give it these settings. `stet doc DEPLOY BACKUPS` has the rest.
- HOST=0.0.0.0 serves other machines, and PORT is 8080 by default. HOSTS lists the names that people call it by, separated by commas, such as notes.example.com or a router's nas.lan or nas.fritz.box. The server refuses any other, apart from an address or a local name such as localhost.
- STET_BEHIND_PROXY=https says that a proxy in front of it handles TLS. With no proxy, as on a local network, set it to `none`. Passwords and cookies then travel unencrypted.
- DATA is the folder that it saves in, which has to be on a disk that lasts. After the first start, set DATA_THERE=1, so that it won't start empty if that disk is missing. Back it up with `out/backup --from FOLDER --to NEW_FOLDER`, and never with cp.
- TZ is the shop's time zone, such as Europe/London, which decides when a wedding day is over.
- ADMIN_EMAIL and ADMIN_PASSWORD add an admin. Use an address that's yours, since its mail can reset the password. If no admin can sign in, a new address adds another. Admins can demote or disable each other.
- SMTP is the mail relay's HOST:PORT, and SMTP_LOGIN is user:password@HOST if it needs a login. MAIL_FROM is the sender's address, and SITE_URL is where a mail's links lead.
