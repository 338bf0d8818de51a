# Reviews

## 2027-01-08, at 67cbf04
One small bug was found, and nothing that gives away a place wrongly, loses data or shows what isn't the reader's.

### What was tried
- On the built server, some 3,600 random actions in 81 courses were compared with a model written for this review. That covered who gets in, how many parts change, what buttons and hints promise, and who gets an update. They agreed throughout.
- Fourteen dancers signing up and switching at once, a kill and a restart, and calls from a visitor and from the wrong role.
- Odd titles and venues, through a mail relay. Odd zones, skipped times and the year 9999. A teacher taking over an admin's invitation, and ADMIN_EMAIL naming an account that exists.
- 68 courses of 12 weeks, eight of them full, beside 500 classes. The timetable took under 0.1 s, and disabling a dancer who was in them all took 0.7 s.
- On the page: the longest text on a phone, two people editing at once, lost replies, a week that starts while its page is open, and a mail outage.

### Bugs
1. **"Your past classes" can leave out the latest course.** It only happens to someone with over 50 past classes.
   - **Input:** Ann signs up for a course on March 5 and 12, and can't come on March 12. She also signs up for 50 single classes, from March 6 to 10. She looks on March 13.
   - **Right answer:** The course comes first, at March 12, and then 49 classes. NOTES.md says that the latest 50 are shown, and that a course is one of them for "anyone whom a week lists, at the last week that wasn't canceled".
   - **What it did:** It gave the 50 single classes, back to March 6, and no course.

### For the owner to decide
Each of these was seen. None breaks NOTES.md, but each could hurt a user. The most serious come first.

1. **A switch that the ticket allows is refused, or makes someone else change part.** This is the open question in NOTES.md, and it arises with the default limits, of 16 places and an imbalance of 2. Ann and Bo follow, Cy leads, and Di chose either and leads. The ticket lets Di cross alone, since that makes a gap of 2, but her "Follow instead" is disabled. Once Eve and Fay have signed up as either, Di's switch makes Fay lead, where the ticket would leave Fay alone. Should rule 7 or the ticket give way?
2. **A flexible dancer is told to leave a course when they needn't, and loses their place by it.** A course has 4 places and allows no imbalance. Four flexible dancers are in, and a follow and a lead wait. The first, who leads, is refused a change to follow with "Leave the course, and then sign up again". Doing so leaves her waiting in all three weeks. If she presses "Follow instead" in each week, the same change is accepted, and she stays in. The ticket asked for those words. Should they mention a switch, where one would do?
3. **A held-up email can cancel a week under a date that the dancer never had.** While mail is down, Tess moves the week of March 12 to March 13, and then cancels it. The email about the move is dropped, so Ann's only one says "Lindy Hop is canceled on March 13". She may still come on March 12. Her updates do give both dates. Should the email too?
4. **A dancer's newest update can give the wrong part.** Fay is traded to lead, and presses "Follow instead". She follows, but her updates still say "You're now leading in Lindy Hop", marked as new. Should her own switch remove that?
5. **An expired invitation keeps someone from joining.** Zed is invited as a dancer, and waits eight days. "Create an account" tells him to ask to be invited again, and asking to reset his password sends nothing. He could have joined if nobody had invited him. Should an expired invitation free the address?
6. **An out-of-date button changes someone else's part.** Di's button says that nobody would trade. Eli then signs up as either, and Di's press makes him lead. NOTES.md allows it. Should it be refused, as a late change of choice is?

Two gaps that the owner has already settled were also seen. Any dancer can read a class's names by signing up and withdrawing, even after being removed from it, and nobody is told. A disabled teacher's class stays open, and its dancers aren't told.

## 2027-01-08, at 30d6f14
A second review of the same code, which looked where the first didn't. It found two small bugs, both in what the page shows, and no wrong admission, lost data or leak.

### What was tried
- Upgrades from three earlier releases (ea03861, 8ee2ca2 and 2d3f0e1), each killed with mail still waiting. Lists, updates, read marks, sessions and that mail all came through.
- A relay that refused or put off 10 of a class's 41 addresses. The rest had their mail in about 2 s. After a kill in the middle of a mailing, all 41 had one email each. Addresses with capitals, accents and odd dots, and missing mail settings.
- A sign-up, an invitation and a cancellation that were on their way when the sender was disabled or demoted. Two admins demoting each other at once. Old codes and links, after an invitation, a disabling or a new password. A repeated call across a kill.
- A data file that was cut short, changed or missing, a linked data folder, and a second server on the same data. The server refused damaged data, unless the file was cut after a kill. It then started without the later changes, and logged that, as Stet's store says it may.
- In Chromium, nine screens were left open through 365 random changes, and agreed with freshly loaded ones all 180 times. Twelve weeks open at once, random clicks in each role, a double click on a switch, a list changing under an open dialog, and readers in other languages and zones.
- Backups and `stet deploy` weren't tried, since this copy of Stet leaves out the backup module and both guides.

### Bugs
1. **A canceled course drops out of "Yours" for some of its dancers, and comes back later.**
   - **Input:** Ann and Cy sign up for a course on March 5, 12 and 19. Ann can't come on March 5. On March 1, Tess cancels the course, and both look under "Yours".
   - **Right answer:** Both see the course, marked as canceled. Two of its weeks list Ann, and the tab says "The classes that you sign up for or teach will be listed here".
   - **What it did:** Cy saw it, and Ann's tab was empty. On March 6 she saw it too. Her update about the cancellation did come.
2. **A refused edit of a course blames a field that the form doesn't have.**
   - **Input:** A course starts at 19:30 on March 5. At 18:00 that day, Tess edits the course, and changes "Starts at" to 17:00.
   - **Right answer:** "March 5: That time has already passed." NOTES.md says that the message begins with the week's date.
   - **What it did:** It said "Day: March 5: That time has already passed.", at the foot of a form with no Day field.

### For the owner to decide
Each of these was seen. None breaks NOTES.md, but each could hurt a user. The most serious come first.

1. **After an upgrade, a removed admin can still come back.** NOTES.md names this gap. On 8ee2ca2, the admin Bea invites a second address of hers as an admin. The server is upgraded, and Bea is disabled. She opens the link, and is an admin again. It lasts for the invitation's week. Should an upgrade end such invitations, or README.md's note on upgrading say to withdraw them?
2. **After an upgrade, a disabled account can take a place.** NOTES.md names this gap too. On 8ee2ca2, Bo and then Cy wait to lead, and Bo is disabled. After the upgrade, a lead withdraws. Bo gets the place, though he can't sign in, and Cy goes on waiting. Disabling Bo again let Cy in. Should an upgrade do that?
3. **An admin can get a place and never hear of it.** An admin waits to lead, and her screen says "We'll email you if you get in". Under People, she disables Cy, who happens to lead in that class. She's now in, with no update or email, since it was her own action. People doesn't show whose classes are whose, so she may not turn up. Should she be told?
4. **A dancer can leave a course without a warning.** Ann is in on March 5, and can't come on March 12 or 19. She's told "If you can come after all, you'll go to the end of its list". Once March 5 starts, she has left the course, so it's gone from "Yours", and so is "I can come after all". To come on March 19 alone, she has to sign up for both weeks and miss one. Should she stay in the course, or be warned?
5. **News of a single class doesn't say which of its repeats it means.** Ann is in Salsa on March 5, and in Salsa on March 12. Tess moves the first to March 11. The email gives only March 11, and the update gives no date, so Ann may think that the second has moved. Should they give the old date, as a course's do?
6. **A dancer who can't come isn't told when that week moves.** Ann can't come on March 12, and Tess moves it to March 13, which may suit her. She gets no update or email. Should she?
7. **A class's register can mislead its teacher.** A canceled class's register still says "In, leading", and nowhere that it's canceled. Searching a register for "waiting" or "leading" finds nobody, though its rows show those words. Should either change?
