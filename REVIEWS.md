# Reviews

## 2027-01-08, at 67cbf04
One small bug was found, and nothing that gives away a place wrongly, loses data or shows what isn't the reader's.

### What was tried
- On the built server, some 3,600 random actions in 81 courses were compared with a model written for this review. That covered who gets in, how many parts change, what buttons and hints promise, and who gets an update. They agreed throughout.
- Fourteen dancers signing up and switching at once, a kill and a restart, and calls from a visitor and from the wrong role.
- Odd titles and venues, through a mail relay. Odd zones, skipped times and the year 9999. A teacher taking over an admin's invitation, and ADMIN_EMAIL naming an account that exists.
- 68 courses of 12 weeks, eight of them full, beside 500 classes. The timetable took under 0.1 s, and disabling a dancer who was in them all took 0.7 s.
- On the page: the longest text on a phone, two people editing at once, lost replies, a week that starts while its page is open, and a mail outage.

### Bugs
1. **"Your past classes" can leave out the latest course.** It only happens to someone with over 50 past classes.
   - **Input:** Ann signs up for a course on March 5 and 12, and can't come on March 12. She also signs up for 50 single classes, from March 6 to 10. She looks on March 13.
   - **Right answer:** The course comes first, at March 12, and then 49 classes. NOTES.md says that the latest 50 are shown, and that a course is one of them for "anyone whom a week lists, at the last week that wasn't canceled".
   - **What it did:** It gave the 50 single classes, back to March 6, and no course.

### For the owner to decide
Each of these was seen. None breaks NOTES.md, but each could hurt a user. The most serious come first.

1. **A switch that the ticket allows is refused, or makes someone else change part.** This is the open question in NOTES.md, and it arises with the default limits, of 16 places and an imbalance of 2. Ann and Bo follow, Cy leads, and Di chose either and leads. The ticket lets Di cross alone, since that makes a gap of 2, but her "Follow instead" is disabled. Once Eve and Fay have signed up as either, Di's switch makes Fay lead, where the ticket would leave Fay alone. Should rule 7 or the ticket give way?
2. **A flexible dancer is told to leave a course when they needn't, and loses their place by it.** A course has 4 places and allows no imbalance. Four flexible dancers are in, and a follow and a lead wait. The first, who leads, is refused a change to follow with "Leave the course, and then sign up again". Doing so leaves her waiting in all three weeks. If she presses "Follow instead" in each week, the same change is accepted, and she stays in. The ticket asked for those words. Should they mention a switch, where one would do?
3. **A held-up email can cancel a week under a date that the dancer never had.** While mail is down, Tess moves the week of March 12 to March 13, and then cancels it. The email about the move is dropped, so Ann's only one says "Lindy Hop is canceled on March 13". She may still come on March 12. Her updates do give both dates. Should the email too?
4. **A dancer's newest update can give the wrong part.** Fay is traded to lead, and presses "Follow instead". She follows, but her updates still say "You're now leading in Lindy Hop", marked as new. Should her own switch remove that?
5. **An expired invitation keeps someone from joining.** Zed is invited as a dancer, and waits eight days. "Create an account" tells him to ask to be invited again, and asking to reset his password sends nothing. He could have joined if nobody had invited him. Should an expired invitation free the address?
6. **An out-of-date button changes someone else's part.** Di's button says that nobody would trade. Eli then signs up as either, and Di's press makes him lead. NOTES.md allows it. Should it be refused, as a late change of choice is?

Two gaps that the owner has already settled were also seen. Any dancer can read a class's names by signing up and withdrawing, even after being removed from it, and nobody is told. A disabled teacher's class stays open, and its dancers aren't told.
