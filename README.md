# Pass the Thanks Along (感謝のバトン)

At a trading house, praise reaches the salesperson and misses the clerks who prepared the papers. Here a department head posts a commendation worth 100 points. Its recipient can pass some to up to 20 helpers at a time, with a note, choosing them one by one or a whole department at once. They can pass some further. Until the recipient passes some on or chooses to keep them all, it's listed as waiting, and after a week they get one reminder. Everyone sees each commendation as a branching diagram. The totals show what people kept, and highlight those whom thanks reached only through others.

The page is in English and Japanese, and follows other people's changes as they happen. NOTES.md has the rules, who may do what, and any open questions.

## Starting it
It's written in Stet, and needs Node 22.15 or later.

    ADMIN_EMAIL=you@example.com ADMIN_PASSWORD=choose-a-long-one stet run --watch

Open http://127.0.0.1:8081, sign in, and invite department heads and colleagues under People. `stet run` prints each mail, with its link, in place of sending it. For a built server to do that, set SMTP=log. The server also starts with no settings, but nobody can sign in until it has an admin. Any admin can demote or shut out another.

    stet prove --thorough            # proves the claims
    stet test --thorough --scripts   # runs the tests, some of them in Chromium
    stet accept                      # records the saved types, after they change

## Limits
- Letters that only look alike count as different, such as a Cyrillic а and a Latin a, or カ and 力. So two people, or two departments, can look the same in the list of helpers.
- Admins are trusted with names, and with the addresses of people who haven't accepted. An admin could swap two names, or move an invitation to an address of their own and accept it, points and all. Heads are trusted with departments.
- Accounts and invitations outlast whoever set them up, and the People screen doesn't say who that was. When an admin leaves, check every other admin there, whether active or invited. When a head leaves, look there for anyone you don't know.
- An invitation works for whoever gets it. Correct a mistyped address promptly, since that can't be done once someone has accepted.
- An address that can't be mailed may be accepted, and its invitation then never comes.
- Totals go by each person's department today, as it's spelled.
- The app tells no other head or admin about "Keep all 100", but whoever runs the server could find out. The choice is in its data, and its log says who made one and when, though not of which commendation.
- A reminder is tried for three days if the mail relay is down, as a mail of thanks is. If the server dies just as the relay takes one, either can be sent twice. Both copies of a reminder have the same key, by which many mailboxes hide the second. A doubled mail of thanks may show twice.

## What's proved
For every diagram (src/diagram.stet):
- The points that are held add up to exactly 100. Each person holds a whole number that's never negative, which is what they were given less what they passed on.
- Nobody is in it twice, and that includes the head who posted it.
- A pass is accepted if the giver holds the points and the helper isn't in the diagram yet, and otherwise it's refused. Only those two people's points change.

For every change that the server can save (src/state.stet and src/changes.stet):
- Only a head or an admin posts a commendation, in their own name, and its recipient starts with all the points.
- Nobody passes on another's points, and no pass is altered or undone, apart from its wording.
- Each commendation and pass is dated by the server's clock when it's saved.
- Only the writer of a title or a note can reword it.
- A change to a commendation's title or note after its first pass marks it as reworded, by the server's clock. Nothing else sets, moves or clears that mark.
- Only its head withdraws a commendation, within a week and before any pass.
- Someone who is no longer a head or an admin can't withdraw a commendation, or reword its title or its note.
- Only its recipient chooses to keep a commendation, and only while it's waiting. That change moves no points, and nothing undoes it.
- A reminder is set up only when its commendation is posted, so an earlier build's commendations never get one. Its time is set once, to 168 hours ahead, either then or later by something that its recipient does.
- Points go only to people who are in the directory and aren't marked as having left.
- A colleague changes or removes no directory entry, not even their own, and adds none for anyone else. An invitation changes no entry that's already there.
- Only an admin changes the name of someone who is in a diagram, even as its head. This doesn't cover their department, which any head can change.
- Two people who haven't left never come to have the same name and department, whether one is invited, renamed or let back in. Which spellings count as the same is only tested. Namesakes that an earlier build let in stay until one is renamed.
- No title, note or name is made blank, which means only spaces and invisible characters. Which characters those are is only tested. Blank text that an earlier build saved stays until it's edited.
- Everyone in every diagram is in the directory, and that includes its head. A new build also checks this of the saved rows, and won't start if it's false.

For the two calls that give points, once the server has let a well-formed request through (src/commendations.stet and src/passes.stet):
- Nobody is given points unless the name and department that were sent for them are exactly the directory's at that moment. That the page sends the ones that it showed, and what the refusal says, are only tested.
- A head can commend anyone else who hasn't left or changed in that way, so long as the words aren't blank.
- Passes that are sent together are all made, or none is. They're made if the giver holds their sum, and each helper is listed once, hasn't left or changed, isn't in the diagram and has a note, either their own or the shared one. Otherwise they're refused. Whom the refusal names is only tested.
- The people, the points and the words that are saved are the ones that were sent, in that order, and no other commendation changes. That the page sends what its confirmation showed is only tested.

For "Split evenly" (site/src/even_split.stet):
- Each helper's share is the amount divided by the number of helpers, rounded down. It's refused only if the amount is more than the giver holds, or less than one each. Reading the amount and filling in the fields are only tested.

For choosing helpers (site/src/pass_plan.stet and site/src/departments.stet):
- When the list of helpers changes, those who stay keep their order, points and notes. Those who were just chosen come after them, with no points or note, and nobody else is added.
- When the form catches up with the directory, each row stays with the same person and keeps its points and note. It takes their current name and department, if they're still listed. That it does catch up, and that "Commend someone" does, are only tested.
- Working out whom a department would add forgets none of its people who can be added, and includes nobody who can't be. A department that would add nobody is left out.
- The rest of choosing is only tested: whom the typed words find and in what order, whom Enter or a click picks, who is in a department, and who can be added. It's also only tested that a department adds just its own people, in order of name, that the form stops at 20, and that choosing saves nothing.

For a card on the first screen (site/src/commendation_card.stet and src/reading.stet):
- It picks the recipient and the first five helpers to draw, and counts everyone else. The points of those drawn and of the rest come to 100. That it then shows those figures is only tested.

For what's waiting (src/waiting.stet, src/reminders.stet and src/commendations.stet):
- The recipient of a waiting commendation can always choose "Keep all 100", and that changes no other commendation or person.
- "Waiting for you" has only waiting commendations that the reader received, and "Posted by you, and waiting" only ones that they posted. That the lists leave nothing out, their order, and that only a head or an admin has the second are only tested.
- Asked whether "Keep all 100" is on offer or was chosen, the server gives everyone but the recipient the same answer. That no other reply gives the choice away is only tested.
- Every new commendation gets a reminder for its recipient. If they're only invited, its 168 hours don't start yet. That they start when the invitation is accepted is only tested.
- A reminder is mailed only once its time has come, and only to its recipient. The commendation has to be waiting at that time, and again just before the mail is sent. That it does go, once and within the hour, is only tested.

For the totals of any set of diagrams (src/tally.stet):
- Each person's total is what they hold in those diagrams, and together they come to 100 for each.
- "Kept from heads" is what they hold as a recipient, and "Kept from colleagues" is what they hold from passes. "Passed on" is the sum of their own passes.
- Everyone who was given points is listed, even if they passed them all on, and nobody else is.
- "Only through others" marks exactly those who were passed points, and were never a recipient.

For what the server sends (src/reading.stet and src/totals.stet):
- A commendation is sent as it's saved, on its own screen and in the list: its title, its head, when it was reworded, and each person with their giver, points, note and date. Their names and departments are the directory's. Which commendations the list has, and their order, is only tested.
- Everyone who was given points from the period's commendations has a row in the Totals. Each row has that person's name and figures, and the rows come to 100 for each commendation. A commendation counts by the date that it was posted. Which dates are in a period is only tested.
- Looking up the name of someone in a diagram never fails, for any screen or mail.

For invitations (src/people.stet and src/main.stet):
- Only an admin changes an address, and only if its owner hasn't accepted and isn't shut out. That changes no entry, points or waiting mail.
- Inviting, sending an invitation again and correcting an address each send a link only to an address that has passed the check against INVITE_DOMAINS. Which addresses pass it is only tested. "Forgot your password?" doesn't make that check.

For mail (src/thanks_mail.stet):
- A mail of thanks or a reminder is sent only after checking that the person has accepted their invitation and isn't shut out. That it does arrive, and at their address, is only tested.

The proofs take Stet's store and accounts at their word. Those about mail and reminders cover the one place that sends each today, and wouldn't notice a second. The rules about changes are also checked at run time, on every save, and no change may skip their proofs. One rule is checked on every save but isn't proved: a name or a department is never given a direction mark, which could turn it round to look like another. One that an earlier build saved stays in a name until that's retyped, and in a department until its entry is corrected.

## What's only tested
- That passes are saved once through two screens, races, lost replies, crashes and restarts.
- That rewording, withdrawing and changes to the directory go through when they should. src/model.tests compares the server with a plain model on generated steps, and src/races.tests starts competing calls in every order.
- Which dates are in a period, the order of the Totals, and who and what is shown in "Behind the scenes", on a colleague's own screen and in "Points you've kept", including its total.
- Signing in, roles, and that visitors see no data and colleagues see no email addresses. src/access.tests checks that neither gets a different reply, or refusal, when what they mustn't see changes. It checks the same of "Keep all 100", for a colleague, another head and an admin. Apart from that choice, everyone who is signed in may see every person and commendation, so no table is private.
- That marking someone as having left also shuts them out, and that correcting an entry doesn't change whether they've left.
- That sending an invitation again changes no name or role, and doesn't bring back one that was deleted.
- That a corrected address is refused just when an invitation's would be, keeps its role, ends the old links and gets a new one. If the old link is used at the same moment, exactly one of the two goes through.
- That earlier builds' data opens, that its blank text blocks nothing, and that its waiting commendations are listed. src/earlier_data/ has two small samples.
- That mail for someone who is only invited waits until they accept, and is then sent.
- That a whole name comes first under "Helpers" and in "Commend someone", and that those and the three searches find a name without its spaces or invisible characters. The tests draw names from a small set of awkward characters.
- That nothing typed or left out makes the form for passing points fail, and that an empty page of commendations says truly why it's empty.
- The mail's words, the search, the spreadsheet, and everything that the page draws, including "Reworded".

The page has been tried only in Chromium, with no Japanese font, so nobody has seen how the Japanese looks. A native speaker hasn't read it either. It's in site/catalogs/ja.json, and `stet build` lists what's untranslated.

## The code
Start with src/diagram.stet, then src/state.stet for what's saved and src/access.stet for who may do what. The other files in src/ export what the screens in site/src/ call. src/office.tests sets up the small company that many of the scenes use.

The page uses Stet's look, data tables and their pagination, zoomable, combobox and its MultiSelect, dialogs, menus, toasts, avatars and icons. It leaves out four parts that might have fitted:
- extra/tree_view draws rows that fold, and can't show how many points went along a branch. So the diagram is an SVG of its own.
- combobox's SearchableSelect keeps the label that was picked, where a recipient's has to follow a change of name. So that field is a plain Combobox.
- widgets/relative_time says "3 months ago", where a commendation should bear its date.
- widgets/tooltips would have served only two titles, which the browser shows by itself.

## Putting it online
Stet's pages are experimental.

For a hosting service, run `stet release --verify --target x86_64-linux-gnu` and then `stet deploy docker`, which adds a Dockerfile and out/backup. Ship everything in out/, and give it these settings. `stet doc DEPLOY BACKUPS` has the rest.
- HOST=0.0.0.0 serves other machines, and PORT is 8080 by default. HOSTS lists the names that people call it by, separated by commas, such as notes.example.com or a router's nas.lan or nas.fritz.box. The server refuses any other, apart from an address or a local name such as localhost.
- STET_BEHIND_PROXY=https says that a proxy in front of it handles TLS. With no proxy, as on a local network, set it to `none`. Passwords and cookies then travel unencrypted.
- DATA is the folder that it saves in, which has to be on a disk that lasts. After the first start, set DATA_THERE=1, so that it won't start empty if that disk is missing. Once a commendation has been marked as reworded, kept or given a reminder, a build from before that feature may refuse to start on it. Back it up with `out/backup --from FOLDER --to NEW_FOLDER`, and never with cp.
- ADMIN_EMAIL and ADMIN_PASSWORD add an admin. Use an address that's yours, since its mail can reset the password. If no admin can sign in, a new address adds another.
- INVITE_DOMAINS lists the mail domains that people may be invited at, separated by commas, such as `example.co.jp, example.com`. **We recommend setting it,** since commendations name customers, and a head who is leaving could otherwise invite their own private address. A domain has to match exactly, in any case, so list each subdomain too. It applies to inviting, sending an invitation again and correcting an address, and not to ADMIN_EMAIL, accounts that have accepted or links already sent. If it's unset or empty, any domain will do.
- SMTP is the mail relay's HOST:PORT, and SMTP_LOGIN is user:password@HOST if it needs a login. MAIL_FROM is the sender's address, and SITE_URL is where a mail's links lead.
