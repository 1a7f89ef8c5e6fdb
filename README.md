# Pass the Thanks Along (感謝のバトン)

At a trading house, praise reaches the salesperson and misses the clerks who prepared the papers. This web app lets the salesperson share it. A department head posts a commendation worth 100 points. Its recipient can pass some to the people who helped, with a note, and they can pass some further. Everyone sees each commendation as a branching diagram. The Totals show what people kept, and highlight those whom thanks reached only through others.

The page is in English and Japanese, and follows other people's changes as they happen. NOTES.md has the rules, and says who may do what.

## Trying it
It's written in Stet, and needs Node 22.15 or later. Start the server from this folder:

    ADMIN_EMAIL=you@example.com ADMIN_PASSWORD=choose-a-long-one stet run

It saves its data in data/, and prints each mail in the terminal in place of sending it.

1. **Sign in.** Open http://127.0.0.1:8080, and sign in as `you@example.com` with the password `choose-a-long-one`. You're an admin, who can do all that a department head can.
2. **Invite two colleagues.** Under "People", press "Invite someone", and invite `Sato` of `Sales` at `sato@example.com`. Then invite `Ito` of `Shipping` at `ito@example.com`.
3. **Commend Sato.** Under "Commendations", press "Commend someone". Type `Sato` under "Recipient", and pick "Sato · Sales". Say that it's for `Steel order`, write a few words, and press "Post commendation". Sato now holds 100 points.
4. **Become Sato.** In the terminal, find the mail to sato@example.com, and open its link. Set a password, such as `another-long-one`, press "Sign in with it", and sign in as `sato@example.com`.
5. **Pass some on.** Open "Steel order". Type `Ito` under "Helpers" and press Enter. Give Ito `30` points, and write a note under "What they did". Press "Pass the thanks along", and then "Pass them on". The diagram grows a branch from Sato to Ito.
6. **Open "Totals".** Ito's row is gold, since no head has commended Ito:

| Name | Reached | Kept | Kept from heads | Kept from colleagues | Passed on |
|-|-|-|-|-|-|
| Sato | Directly | 70 | 70 | 0 | 30 |
| Ito | Only through others | 30 | 0 | 30 | 0 |

Sato could instead have thanked up to 20 helpers at once, listed a whole department, or chosen "Keep all 100". A recipient who neither passes points on nor keeps them gets one reminder, after a week.

## What's proved, and what's only tested
    stet prove --thorough            # proves the claims
    stet test --thorough --scripts   # runs the tests, some of them in Chromium

These are the main things that are proved, taking Stet's store and accounts at their word:
- The points held from a commendation add up to exactly 100. Everyone holds what they were given less what they passed on, which is never negative, and nobody is in a diagram twice.
- Passes that reach the server together are all saved just as they were sent, or none is. Points go only to someone who hasn't left, and whose name and department are the ones that were sent. That the page sends what it showed is only tested.
- Only a head or an admin posts a commendation, and only its poster withdraws it. Nobody passes on another's points, rewords another's words or undoes a pass. Only the recipient chooses "Keep all 100", and only an admin renames someone who is in a diagram.
- No saved change gives two current colleagues the same name and department, or makes a name, a title or a note blank. Which spellings count as the same, or as blank, is only tested.
- Each row that the server sends for the Totals has that person's own figures, and the rows come to 100 for each commendation. Which dates are in a period is only tested.
- The code that mails thanks and reminders first checks that the person has accepted their invitation and isn't shut out. A reminder is queued only once its time has come, and only if its commendation is still waiting. That mail does arrive is only tested.
- An invitation goes only to an address that has passed the check against INVITE_DOMAINS. Which addresses pass it is only tested, and "Forgot your password?" doesn't make that check.

One rule is checked on every save but isn't proved: a name or a department is never given one of Unicode's direction marks.

Some smaller calculations are proved too, such as "Split evenly". Take the rest as only tested. That includes signing in, who can see what, the searches, the order of every list, the words of refusals and mail, and all that the page draws. The tests also try races, lost replies and crashes, open data that earlier builds saved, and compare the server with a plain model of its rules.

## Limits
- Letters that only look alike count as different, such as a Cyrillic а and a Latin a, or カ and 力. So two people, or two departments, can look the same in the list of helpers.
- Any admin can demote or shut out another. Admins are trusted with names, and with the addresses of people who haven't accepted. An admin could swap two names, or move an invitation to an address of their own and accept it, points and all. Heads are trusted with departments.
- Accounts and invitations outlast whoever set them up, and the People screen doesn't say who that was. When an admin leaves, check every other admin there, whether active or invited. When a head leaves, look there for anyone you don't know.
- An invitation works for whoever gets it. Correct a mistyped address promptly, since that can't be done once someone has accepted.
- An address that can't be mailed may be accepted, and its invitation then never comes.
- Totals go by each person's department today, as it's spelled.
- The app tells no other head or admin about "Keep all 100", but whoever runs the server could find out. The choice is in its data, and its log says who made one and when, though not of which commendation.
- A reminder is tried for three days if the mail relay is down, as a mail of thanks is. If the server dies just as the relay takes one, either can be sent twice. Both copies of a reminder have the same key, by which many mailboxes hide the second. A doubled mail of thanks may show twice.
- The page has been tried only in Chromium, with no Japanese font, and no native speaker has read the Japanese.

## The code
Start with src/diagram.stet, which moves the points. Then read src/state.stet for what's saved, src/rules.stet for how that may change, and src/access.stet for who may do what. The screens are in site/src/, and both sides use share/. AGENTS.md says where a change and its tests belong.

The page uses Stet's look, data tables and their pagination, zoomable, combobox and its MultiSelect, dialogs, menus, toasts, avatars and icons. It leaves out four parts that might have fitted:
- extra/tree_view draws rows that fold, and can't show how many points went along a branch. So the diagram is an SVG of its own.
- combobox's SearchableSelect keeps the label that was picked, where a recipient's has to follow a change of name. So that field is a plain Combobox.
- widgets/relative_time says "3 months ago", where a commendation should bear its date.
- widgets/tooltips would have served only two titles, which the browser shows by itself.

## Putting it online
Stet's pages are experimental.

For a hosting service, run `stet release --verify --target x86_64-linux-gnu` and then `stet deploy docker`, which adds a Dockerfile and out/backup. Ship everything in out/, and give it these settings. `stet doc DEPLOY BACKUPS` has the rest.
- HOST=0.0.0.0 serves other machines, and PORT is 8080 by default. HOSTS lists the names that people call it by, separated by commas, such as notes.example.com or a router's nas.lan or nas.fritz.box. The server refuses any other, apart from an address or a local name such as localhost.
- STET_BEHIND_PROXY=https says that a proxy in front of it handles TLS. With no proxy, as on a local network, set it to `none`. Passwords and cookies then travel unencrypted.
- DATA is the folder that it saves in, which has to be on a disk that lasts. After the first start, set DATA_THERE=1, so that it won't start empty if that disk is missing. Once a commendation has been marked as reworded, kept or given a reminder, a build from before that feature may refuse to start on it. Back it up with `out/backup --from FOLDER --to NEW_FOLDER`, and never with cp.
- ADMIN_EMAIL and ADMIN_PASSWORD add an admin, and nobody can sign in until there is one. Use an address that's yours, since its mail can reset the password. If no admin can sign in, a new address adds another.
- INVITE_DOMAINS lists the mail domains that people may be invited at, separated by commas, such as `example.co.jp, example.com`. **We recommend setting it,** since commendations name customers, and a head who is leaving could otherwise invite their own private address. A domain has to match exactly, in any case, so list each subdomain too. It applies to inviting, sending an invitation again and correcting an address, and not to ADMIN_EMAIL, accounts that have accepted or links already sent. If it's unset or empty, any domain will do.
- SMTP is the mail relay's HOST:PORT, and SMTP_LOGIN is user:password@HOST if it needs a login. MAIL_FROM is the sender's address, and SITE_URL is where a mail's links lead. With SMTP=log, a built server prints each mail in place of sending it.
