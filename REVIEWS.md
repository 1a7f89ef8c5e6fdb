# Reviews

## 2027-01-09, of f2e04ac
I found three bugs, all in choosing or finding people, and saw each in the built program with Chromium. I found no way to lose points, or to see or move someone else's.

### Bugs, worst first
In each, Mori has commended Sato, who has that commendation open with no helper listed.

1. **The form panics if it's sent with something typed under "Helpers" and nobody chosen.**
   - Input: type "Suzuki", who isn't in the directory, and press Enter. "Mori", who is already in the diagram, does the same. Or type "Ito", who can be thanked, go on to write the note without picking from the list, and press "Pass the thanks along".
   - Right answer: the form asks for a helper, as it does when the field is empty. There are 1 to 20 passes (NOTES.md, rule 17), and a mistyped name is ordinary input.
   - What it did: the page panicked with "index out of range" at site/src/pass_form.stet:108, and said only "Something went wrong." Nothing was saved, and what was typed stayed.
2. **Typing a whole name and pressing Enter lists someone else, if their names differ only in accents.**
   - Input: Ono and Ōno are both in Steel. Type "Ōno" and press Enter. Or, with Yuki Kato in Steel and Yūki Katō in Foods, type "Yuki Kato" and press Enter.
   - Right answer: Ōno, and Yuki Kato. The ticket says that typing a person's name and pressing Enter chooses that person, and NOTES.md puts "whoever has just the name that was typed" first. These are different names (大野 and 小野), and the directory takes them as different.
   - What it did: it listed Ono, and Yūki Katō. Unless Sato spots the accent in the form or the confirmation, the points go to the wrong person for good.
3. **Someone whose name has an invisible character in it isn't found by that name, and Enter may list someone else.**
   - Input: invite "辻\u{E0100}本 誠" in 経理, and "辻本 誠一" in 総務. U+E0100 only selects a form of 辻, as in a name pasted from a staff register. Type "辻本 誠" under "Helpers" and press Enter. Then thank 辻\u{E0100}本 誠, and search the first screen for "辻本". Or do both with "Ka\u{200B}neko" and "Kaneko".
   - Right answer: that person is offered first, and the search finds the card. NOTES.md says that names are compared without regard to invisible characters, and that a search looks at everyone's name.
   - What it did: it offered only 辻本 誠一, and Enter listed him. "Kaneko" offered nobody, so Enter led to bug 1. Both searches found no commendation.

### For the owner to decide
I tried each of these, and they may be as you want them.
- **Should the Totals treat a department's spellings as one, as "Helpers" does?** With Hara in "船積 書類" and Noda in "船積書類", the filter lists two departments. Choosing the second shows and downloads only Noda. NOTES.md says that they're one, but the ticket asked that only of "Helpers".
- **Should the searches on Totals and People ignore spaces, as the first screen's does?** "佐藤健" doesn't find 佐藤　健 there.
- **Should Enter choose a department for a name that can't be thanked?** With Ito already in the diagram, "Ito" and Enter lists everyone in Auditors.
- **Should an invitation end when its sender leaves?** A head invited a private address and was marked as having left. The link still worked, even after INVITE_DOMAINS was set, and that account read every commendation. README.md warns of this.
- **Is the trust in heads and admins right?** A head swapped the departments of two people called Ueda, so 40 points showed under "Ueda · Foods" and not "Ueda · Ship". An admin moved an invitation to another address, accepted it, and held its 40 points. README.md warns of both.
- **Should letters that only look alike be refused?** "Kato · Ship" was offered twice, once with a Cyrillic а. "Everyone in Ship" silently left out someone whose "Ship" had a Cyrillic і. README.md warns of this.
- **Should a reworded note on a pass be marked?** Sato changed his to "Late again.", and it kept its date with no mark, as NOTES.md says.
- **Should the log name who chose "Keep all 100"?** It has their account's id, as README.md says, though rule 19 says that only they and their head can tell.

### What else I tried, and found right
- Calls by a visitor and by a colleague without the right, points that aren't whole or from 1 to 100, one post sent three times at once, and 30 lists of passes racing for the same points.
- Killing the server with a form half filled in, and across a reminder's time. An invitation accepted after 20 days, one deleted while its person was listed, and a leaver whose name was taken.
- Removing and adding helpers 60 times, their own notes, full-width digits, an Enter that ends Japanese input, switching language, and jumping back from one commendation to another.
- The page's proved rules: "Split evenly", what a department adds, and a card's figures, on a wide screen and a phone, with the longest names and title.
- 1,000 clerks and 3,003 commendations, killed and restarted. The totals came to 300,300, and the five main queries each took under 0.1 s. A name like "=1+1" is safe in the download.

## 2027-01-09, second review, of ba66ff9
I looked where the first review didn't: mail, accounts, screens that change while they're open, and the data files. I found two more bugs, both rare, and saw each in the built program with Chromium. The code hasn't changed, so the three above are still open. The third of those is also in "Commend someone", where "辻本" doesn't find 辻\u{E0100}本.

### Bugs, worst first
1. **If a listed helper is renamed, the confirmation names one person and the points go to another.**
   - Input: Umeda was entered by mistake as "Ueda" in Ship, and is in no diagram. Sato lists "Ueda · Ship" with 40 points and a note. Mori, a head, corrects that name to Umeda, and invites the real Ueda to Ship. Some 45 seconds later Sato, who hasn't reloaded, presses "Pass the thanks along" and confirms.
   - Right answer: the form and the confirmation say Umeda, or the pass is refused. Points go to just the people named in the confirmation (NOTES.md, rule 21), and a pass can't be taken back. The page knew of the change, since "Helpers" was by then offering the new "Ueda · Ship".
   - What it did: it asked "Pass 40 points to Ueda?", listed "Ueda · Ship: 40 points", and then said "You passed 40 points to Ueda." Umeda got the points and the mail, and Ueda got nothing. "Commend someone" does the same: with "Noda · Ship" in the field, it commended the person who had just been renamed Nomura.
2. **The first screen can say that nobody has been commended, when there are ten commendations.**
   - Input: Mori has posted eleven. He presses "Older", opens the one there, withdraws it, and presses the browser's Back button. Ito has the same older page open.
   - Right answer: the remaining commendations, or a sentence that says there are no older ones.
   - What it did: both were told "Nobody has been commended yet. A department head posts the first one.", and Mori was offered "Invite your colleagues". A reload said the same. Nothing was lost, and "Newest" was still offered.

### For the owner to decide
I tried each of these, and they may be as you want them.
- **Should an admin who is shut out be able to get back in?** An admin invited a private address as an admin, and was then marked as having left. The link still worked, and that account shut out the first admin. This is a worse case of the invitation that outlasts its sender, above.
- **How should a leaver's invitations be found?** README.md says to look through the People screen. That doesn't say who invited whom, and it can't filter or sort by status. Searching it for "Invited" found none of twelve.
- **Should making someone an admin ask first?** "Change role to: Administrator" takes effect at one click, and is next to "Mark as having left", which does ask.
- **Should a password that's the person's own address be refused?** It was accepted both on an invitation and in Settings.
- **Should the Totals download mark who has left?** Kato in Ship left, and another Kato joined Ship. The screen tells them apart, but the file has two rows "Kato,Ship", with 30 and 5.
- **Should points stay with the department where they were earned?** Ito was thanked in Ship and then moved to Foods. The Totals and the download put all of Ito's points under Foods.
- **Should a mail of thanks be as hard to double as a reminder?** When I killed the server just as the relay took one, it came twice with different Message-IDs, so a mailbox would show both. README.md's "Both copies have the same key" is true only of reminders.
- **Should mail outlast a longer outage?** In a scene with the relay down for four days, a mail of thanks never came, as README.md warns.
- **Should an address that can't be mailed be refused?** "z%y@example.com" got "The invitation is on its way." Addresses like it, and "x@-a.com", were saved and never mailed.

### What else I tried, and found right
- Mail through a real SMTP relay: long, Japanese and odd notes, docomo's addresses with two dots, and a full or missing mailbox among good ones. Tricks with ß, ı, a ligature, % or a second @ got no link past INVITE_DOMAINS.
- Two admins demoting each other at once, 150 times. ADMIN_EMAIL set to a colleague's address, and to an invited one. In scenes, the reminder of someone who accepts while another is signed in, or after 400 days.
- With a form half filled in: a reload, Back, an ended session, signing out in another tab, a demotion, a withdrawal, and all the points going from another screen. Two edits of one note or one entry, and Enter held down on the pass form.
- Watching the live updates as a colleague, which didn't give away "Keep all 100".
- Searches with &, # and +, half-width kana, 575 Japanese characters, and a slow or lost connection. Bad addresses in the browser, nine tabs at once, departments with commas in the filter and the download, and every screen in Japanese, as text.
- Diagrams with 100 helpers and with a chain of 14, on a wide screen and a phone.
- 1,500 clerks and 10,000 commendations with ten helpers each. The slowest search took 0.3 s, and 480 simulated open screens didn't slow a post.
- A second server on the same folder, and a data file that was cut short or had a bit changed. The server refused to start, except that after a kill it went on without the missing end, and logged that.

I couldn't try `stet deploy docker`, out/backup or `--verify`, since this toolchain lacks the tools for them. `stet release` itself passed.
