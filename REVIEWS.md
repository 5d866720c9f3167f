# Reviews

## 8 January 2027, at 3ae5e2b
I read the server and the page, and then tried:
- **Removing details,** with other tabs open, hidden or offline, after Back, during an edit conflict, with lost replies, after wearing a gown and being matched to it again, and hour by hour around a wedding's end at UTC+14 and UTC-12.
- **Rules that meet:** cuts with offers and with a second fitter's cut, an approval while she edits her request, and joining with an address that's invited or taken.
- **The built server,** with 100 gowns and 1,000 brides who tick about 15 each. Every sequence was as long as a separate search found, and the workroom's query took under 0.2 s. In 38 races of accepting against removing, exactly one won each time. Brides and visitors were refused the fitter's lists, and killing the server changed nothing in the workroom.
- **Odd names and the furthest date,** in Chromium. A name of 100 letters with no space runs off the page, which I don't count as a bug.

### Bugs, worst first
Each starts on 1 March 2027. Iris and Rose are each 155 cm, for waists of 66 to 74, with seven days' cleaning. Every waist is 70.

**1. The workroom calls for a cut that ruins the gown for a bride who has just been offered it.**
- *Input.* Ann (12 June, hem 146) has accepted Iris. Bea (17 September, 150) has accepted Rose, and has ticked Iris. She asks for 1 May and 150, and the fitter offers her Iris. Before Bea answers, a fitter opens Iris's screen.
- *Right answer.* No cut is due. NOTES.md says that one is due only "when nobody could go before her", and Bea could: if she takes the offer now, Iris has Bea and then Ann. If the fitter cuts anyway, the confirmation should name Bea, since it says who loses an invitation, and by rule 6 an offer is one.
- *What it did.* Ann's row has "Record the cut". Nothing on that screen mentions the offer, and Bea is left out, with her September date, as "She has accepted another gown." The confirmation says "That takes 9 cm off, and can't be undone. Nobody loses an invitation." After the cut nobody is mailed, and Bea's page still offers her Iris at 150 cm. When she takes it, she's refused. An offer reserves nothing, so the fitter may cut, but here the app prompts her to and tells her that it's harmless.

**2. After she removes her details, another tab shows the date and measurements that she had typed.**
- *Input.* Di has saved 10 July and 144, and has My wedding open in two tabs. In one she types 17 July, 143 and a waist of 72, and doesn't save. In the other she removes her details.
- *Right answer.* Neither tab shows a date or a measurement. Rule 13 says that nobody is shown one as hers until she enters new ones.
- *What it did.* The first tab's form empties, and a notice appears: "This page has changed, and your text may not have been saved. You had typed: “2027-07-17 143 72”". It's there ten minutes later, and follows her to the gowns. It goes when she reloads or signs out. This is a small one, since it's only her own unsaved typing, in her own session.

### For the owner to decide
README.md or NOTES.md names each of these gaps. I tried them, and they could hurt someone.
- **A bride can guess another's hem, and then drop out of sight.** Eve found Ann's hem in four tries, with the fitter inviting after each. She then removed her details. Her count is kept, but no screen shows it unless she ticks a gown again.
- **A place can be released though its bride was never warned.** With the mail relay down for four days after Ann was disabled, her warning was never sent. The workroom didn't say so, and her place was released on day 14.
- **A clock that runs ahead can't be undone.** With the server a week ahead, one save recorded a coming wedding as worn. It stayed worn once the clock was put right.
- **A photo keeps its location.** One that was written into an uploaded picture came back in a bride's download, and anyone can join.
- **One bride can flood the fitters' mail.** The same request, made 100 times, sent the admin 100 mails. Another bride's invitation still got through.
- **She can be invited by mail after removing her details.** An invitation that was waiting for the relay went out afterwards, and said "There's a place for you in Iris".
- **A worn wedding keeps its date and hem,** as "A past bride". This is the open question in NOTES.md.

### What's called proved
I planted three slips in a copy, and `stet prove` passed with all of them. Tests caught each one. README.md had called all three things proved, and now says that they're only tested.
- `Line.names` overlooks worn weddings, so her name and waist stay on one after she removes her details.
- `Requests.ended` resets her count of requests.
- `Requests.with_offer` ends her whole request when only the offer should end.

## 8 January 2027, again, at 645c2c4
The code is the same as above, so both of those bugs are still open. I looked where that review didn't, and tried:
- **Mail,** through a relay of my own that refused some addresses in seven different ways. One refused address didn't hold up the others.
- **Decisions that go stale:** an offer, a sequence and a request that each changed while their confirmation was open, and calls that were still arriving when their sender was disabled or demoted. All were refused. In 60 races between two approvals, two moves to one gown, or a move and an approval, exactly one won each time.
- **Saved data:** an upgrade from 9c0f555 kept its places and its waiting mail. The server refused to start on a journal that was cut short, altered, missing or in use, with a misspelled TZ, or as the old release on newer data. I couldn't try a backup, since this copy of Stet doesn't write out/backup.
- **The page, in Chromium:** photos at and over 8 MB, files that aren't photos, odd numbers and dates, far-off time zones, a session that ends under a confirmation, Back after signing out, and about 3,000 random steps in four tabs. Searching the Brides list for a gown's name gives "No results", though it's in the "Her gown" column. I don't count that as a bug.
- **A line of 300 brides.** Inviting them all took under 0.2 s, each was mailed, and the chart drew every one.

### Bugs, worst first
Iris and Rose are as above, and every waist is 70.

**1. A bride who is set aside can't be put back while she holds another gown, so she can't be offered the one that would suit her.**
- *Input.* On 1 March 2027, Ann (12 June, hem 146) ticks Iris and Rose. The fitter sets her aside from Rose. Ann accepts Iris, and so does Cy (4 September, 140). Ann then asks for 11 September and 146, which doesn't fit Iris. Rose is uncut, and nobody else wants it.
- *Right answer.* The fitter can see that Ann is set aside from Rose, put her back, and offer it to her. NOTES.md says that setting a bride aside lasts "until the fitter puts her back", and here it's all that stands in the way of an offer.
- *What it did.* The request says "There's no other gown to offer." On Rose's screen, Ann's reason is now just "She has accepted another gown.", and "Put back" has gone. No screen says that she's set aside, or lets the fitter undo it, unless Ann first gives up Iris. When I called `lines.put_back` directly, "Offer Rose" appeared.

**2. A bride's warning is given up after one try if her mailbox is full.**
- *Input.* Ann has accepted Iris, and the fitter disables her. For one minute the relay answers her address with "552 5.2.2 Mailbox full", and after that it takes everything.
- *Right answer.* The warning is tried again, and arrives. NOTES.md says that it's given up if the relay refuses it "for three days". It's her only notice that she may lose her place, since she can't sign in.
- *What it did.* It tried once, and logged "gave up … after 1 tries". Nothing more was sent to her in the next 15 minutes, nor, in another run, after a restart. The workroom's data had her release day as usual. Two other brides, who were refused with "452 4.2.2 Mailbox full" and "550 5.4.5" in the same minute, got theirs five minutes later. The gap above needed three days of refusals, but this needs just one refusal.

**3. A fitter who is also a bride has no way to reach a gown's heart.**
- *Input.* Ann has accepted Iris, and the admin makes her a fitter. She gives up her place, which unticks Iris, and then wants to tick it again.
- *Right answer.* She can. NOTES.md says that "A fitter may also be a bride", and that a bride who gives up a place "can tick it again".
- *What it did.* My wedding says "Next, tick the gowns that you love", but "See the gowns" opens the workroom. None of her screens has a heart, or a link to a page that has one. She only gets one by editing the address of a gown's screen to drop "/sequence". This is a small one, since few fitters will be brides.

### For the owner to decide
README.md or NOTES.md names these gaps too. I tried them, and they aren't in the list above.
- **Removed details can still be read on the server's disk.** After Ann removed hers, and again after a restart, the journal had her last date, hem and waist as plain text, beside her account's id.
- **Guessing with several accounts shows no changes.** One mailbox is enough, as eve+0@, eve+1@ and so on. Four such accounts found Ann's hem, with the fitter inviting after each. None of them had a count, though all four were listed on Iris's screen.
- **A bride who was disabled before the 14-day rule gets a release day, and no warning.** After the upgrade, the workroom had Bea's day, and she was sent nothing.
