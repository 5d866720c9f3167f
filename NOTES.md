# Notes
These are the rules that always hold, and the others that neither SPEC.md nor README.md gives. README.md explains the words *line*, *place*, *request* and *offer*.

## Rules that always hold
They hold whatever changes a line, be it an invitation, a cut, an approval or a move to another gown.

1. Along a line, the hem never gets longer.
2. Weddings in a line are at least the gown's cleaning time apart.
3. Nobody is proposed for a gown, or has a place in it, if it's too short for her, as listed or as cut, or if its waist range leaves her out.
4. Cut cloth is never put back, even if the bride it was cut for leaves.
5. Nobody displaces a bride who has accepted. Before her wedding, she loses her place only by giving it up, or once her account has been disabled for 14 days without a break.
6. Only a fitter invites a bride, or offers her another gown. Only the bride herself accepts, and only what she has been invited to or offered.
7. A bride may be invited to several gowns, but holds one accepted place at a time. Taking an offer gives up her old one, and asking never leaves her with none.
8. Measurements and requests are shown only to their owner and the fitters, and no bride learns of another's request, her earlier dates and hems, or how often she changed them. Until a fitter answers, nothing that a bride is told depends on whether her request fits.
9. Only a bride changes her own measurements and ticks, and only a fitter changes a gown. A request that's approved counts as her own change.
10. An accepted place changes only to the exact date and hem that its bride asked for, and only with a fitter's agreement.
11. Only a bride removes her details, and either all of them go or none do. Nobody is then shown a date or a measurement as hers until she enters new ones.
12. No cut costs a bride an invitation or an offer unless the fitter has confirmed her name.
13. No fitter is asked to release a place without being told if its warning is still unsent.
14. A bride who is set aside can be put back wherever that gown's screen lists her.

| Who | Sees | Does |
|-|-|-|
| A visitor | The sign-in page | Joins as a bride |
| A bride | The gowns, how many brides are sharing each, and her own details, ticks, places, turn and request. Never another bride's name, date or measurements | Enters her details, ticks gowns, accepts, declines or gives up a place, asks for a new date or hem, takes or turns down another gown, and removes her details |
| A fitter | Every gown, line, bride and request | Lists, edits and retires gowns, invites brides or sets them aside, records a cut, answers a request, releases a place, and adds or disables brides' accounts |
| An admin, who is a fitter in every rule here | The same | The same, and gives out roles |

## Other rules

### Gowns and places
- Measurements are whole centimeters. A length or a hem runs from the hollow of the neck down, in wedding shoes.
- A cleaning time is at least a day. With 7 days, weddings on the 1st and the 8th are far enough apart.
- A wedding date, saved or asked for, is from today to five years ahead, by the shop's time zone. A zone that's more than 12 hours behind UTC or 14 ahead, which no place is, counts as the nearer of those.
- Between sequences of the same length, the one that keeps more invitations wins, and then the one whose brides ticked the gown earliest on average.
- A newcomer can displace a bride who is only invited, if that makes the sequence longer, and only when the fitter sends the new invitations. Until then she can still accept.
- Declining a place, giving it up or moving from it unticks the gown. She can tick it again, but can't untick it while she has a place.
- A new date or hem, or a waist outside the gown's range, ends an invitation. If she has accepted, that change is refused, and she's told to give up her place first. If her waist is in range, she's also told that she can ask for a new date or hem.
- On its wedding day, an accepted place can't be given up or released, and its bride can't ask for a change or remove her details. The day after, it counts as worn, the gown counts as cut to her hem, and an unanswered invitation lapses.
- A gown's sizes and cleaning time can't be changed so as to break an invitation or an accepted place. Weddings that are already over don't limit the change, so rule 2 holds two of those to the cleaning time as it was then.
- Retiring a gown withdraws its invitations and keeps its accepted places. Only fitters and the brides who have ticked it still see it.
- Setting a bride aside withdraws her invitation to that gown, and leaves her out until the fitter puts her back. A clash with a bride who is only proposed or invited isn't given as another reason for leaving her out. Putting her back invites nobody, and sends no mail.
- Brides see the length that a gown was listed with, since its length now is usually another bride's hem. From when it's cut or a bride accepts it, they're told that it may have been shortened.
- The hem chart shows every bride's number, first name and hem. It spreads out weddings that are too close for that, and scrolls if it has to.
- A fitter may also be a bride, and can invite herself and answer her own request. Her menu links to her wedding once she has entered its details. From there, "See the gowns" opens them as a bride sees them, while "Gowns" in her menu opens the workroom.

### Cuts
- The workroom shows that a cut is due for a bride who has accepted, when nobody could go before her, her account is open, and no bride who holds the gown has an open request. A bride who has been offered the gown counts as going before her if she could take it now, and has asked for an earlier date.
- A cut can be recorded whether or not it's due. If brides who have accepted need more length, and their weddings aren't over, the refusal names them.
- The fitter first confirms the new length, how much comes off, who loses an invitation or an offer, and which of the gown's brides have an open request for more length than it leaves. An offer counts even if it couldn't be taken.

### Requests and offers
- A bride who has accepted can ask for a new date, a new hem or both, but not for just what she holds.
- She has one request at a time, sees it beside her place, and can withdraw it. Asking again replaces it with a new one, even for the same date and hem.
- The workroom lists open requests, oldest first, each with what's held, what's asked, how many requests she has ever made, and whether it fits or why not.
- A request fits if she could wear her gown as asked, given the cloth that's left and the other brides who have worn or accepted it. Her turn may change, and a retired gown is no obstacle. It reserves nothing, and is judged alone, when it's answered, with the waist that she has then.
- Answering a request that has been replaced or has ended is refused. One that has ended never comes back.
- **Approving** withdraws the invitations in her way, once the fitter has confirmed their names. She has to confirm again only if a bride who wasn't named would lose one.
- **Declining** ends the request, and gives her no reason.
- **Another gown can be offered,** whether or not the request fits, if she has ticked it, it isn't retired, she isn't set aside from it, and it has room for her as asked without disturbing anyone who has worn it, accepted it or is invited. That gown's screen says who has been offered it, for what date and hem, and whether she could still take it.
- An offer reserves nothing. It ends with the request, with a later answer, with a cut that leaves too little, when she turns it down, or if it no longer qualifies when she takes it. She isn't told why, and the gown stays ticked.

### Changing and removing her details
- Wherever the fitter sees a bride in a sequence or left out of one, or is about to invite her or answer her request, she's shown how many times that bride has changed her date or hem, if ever. On a gown's screen she can open the earlier dates and hems, newest first, if there are any.
- An approval or a move counts as one change. A first entry doesn't, even after a removal, and nor does any change from before the count was kept.
- A bride removes her details from My wedding, which says what will go and asks her to confirm. What goes is whatever she has when she confirms, and she leaves the Brides list. If a gown is held for her, she's told that she'd have to give up her place first.
- Whatever she had typed and not saved goes too, in every tab, as soon as that's shown and online, even if she has entered new details by then. Until it's reloaded, a tab that was open at the time no longer quotes any typing that's lost.
- A wedding that her name has come off still counts among the gown's brides. It's no longer hers, even if she enters the same details again.

### Disabled accounts
- A fitter can release a place from the 14th day after its bride was disabled, by the shop's date, so from 15 March if that was on 1 March. That's so even if she was never warned, or was disabled before this rule came in. Disabling her again while she's disabled changes nothing. Disabling a bride who has an accepted place mails her a *warning*, which has the gown's name and that day, and asks her to get in touch. The workroom shows the day too. If her wedding is on or before it, both say instead that the place stays held. A warning is tried every few minutes, whatever the mail relay answers, until it's sent, she's enabled, her place is released, or her wedding is over.

### Mail
- A bride is mailed when she's invited, and when a fitter withdraws her invitation, answers her request, ends her offer by a cut or releases her place, even if her account is disabled. Nobody is mailed when a request or an offer ends in any other way, or when she removes her details.
- If an earlier mail to her about that gown is still waiting to be sent, the new one replaces it. An answer, or the end of an offer by a cut, counts as being about the gown that she holds.
- The mail about a new request goes to each fitter and admin whose account isn't disabled. It names the gown, and not the bride. No mail about a request has a wedding date or a measurement.
- Any mail but a warning is given up if the relay refuses it, or hasn't taken it after three days.
