# Reviews

## 2027-01-07, at 9bc1861

I found two bugs, and no way to clear a project without the approvals that its flags require.

I ran the built server against a local STARTTLS relay, and tried:
- About 2,900 random steps by six people, with restarts. Replies, lists, queues, histories, downloads
  and who was mailed all matched a model that I wrote for this review.
- Eight callers uploading, deciding and handing over at once, through twelve kills, and retrying
  under their keys. No accepted upload or decision was lost or doubled.
- Strangers, live events, a key reused for another file, an upload that's cut short, and one whose
  teacher is disabled meanwhile. Odd titles, comments, addresses, queries and cursors.
- A relay that defers or refuses one address, or lacks SMTPUTF8. Nobody else's mail was held up.
- 25,000 projects, a handover of 1,000 of the largest (0.4 s), the organizer's daily limit, and the
  10 GiB limit across a handover.
- A stored PDF that's altered, swapped, cut short or missing, and a journal that's cut short. No
  wrong bytes were ever served.

### Bugs

**1. A former organizer can't be shut out.**
- Input: start with `ORGANIZER_EMAIL=olga@example.com`. Ann registers "Mice" and uploads a file. Olga
  leaves, so restart with `ORGANIZER_EMAIL=pia@example.com`. Pia sends `PATCH /people/OLGA_ID` with
  `{"disabled": true}`.
- Right answer: 200, and Olga is kept out. README.md says that the organizer sets `disabled`, with no
  exception, and NOTES.md expects the organizer's address to change over time. There's no other way
  to end her access, or that of someone who has stolen her account.
- What it did: 403 `outranked`. Olga then logged in, downloaded Ann's file, handed "Mice" to herself,
  withdrew it for good, and disabled Ann.

**2. A good upload is accepted and thrown away if the stored copy is damaged.** It takes a damaged
disk or an incomplete restore to get here.
- Input: Ann uploads A to a project with `animals`. Stop the server, cut A's file in data/blobs to 12
  bytes, and start it. Downloading A gets 503, as it should. Ann uploads A again. Then she uploads B,
  and A once more.
- Right answer: after an upload of A gets 200, A downloads. The server has been sent the very bytes
  that the history names, and by rule 8 that file is never to be lost. Failing that, the upload
  should be refused.
- What it did: each upload got 200, and the last put the project in the queue and mailed its reviewer
  "approval needed". A still got 503, also after a restart, and only the damaged copy was on disk.
  It's the same if the file is missing.

### For the owner to decide

README.md or NOTES.md allows each of these. I saw each happen, and it could hurt someone.

New with handovers:
1. **A teacher can approve a plan that she uploaded.** Rae sits on `animal_care`, and gets 403
   `own_project` for her own project. Once it's handed to Bo, she approves the same file. Handed
   back, it's hers and `cleared`, on her approval alone.
2. **Withdrawn projects stay behind** (the open question in NOTES.md). After a handover the old
   teacher still downloads their files, and the new one gets 404.

Kept by an earlier ticket's "today's behavior stays":

3. **Unticking a flag before the board decides clears the project.** It isn't in `?dropped=true`, and
   the organizer isn't mailed. The board's reviewers are only told "not required".
4. **A new hazard can be cleared unread.** The committee approves with `chemicals`, and the teacher
   adds `microbes`. The project stays `cleared`, and nobody is mailed.
5. **A send-back can be shed with the plan unchanged.** Rae sends A back, and the teacher uploads B
   and then A. Rob's approval of A now clears it.
6. **A second send-back of the same file mails nobody,** so the teacher isn't told of its new comment.
7. **A project can stall.** A send-back by a reviewer who's since been disabled gives the others 409
   until the file is revised. Nobody hears of a board with no reviewer, or of a notice that the relay
   refused.

## 2027-01-07, at 3b17e9d

I found no new bug. The code is as it was at the review above, and both of its bugs still happen.

I looked where that review didn't. On the built server, I tried:
- Upgrades from three earlier releases (dbc794e, 312f174 and cb744e3), killed with mail waiting, and
  then a handover. Projects, files, cursors, idempotency keys and notices all came through.
- A local relay that needs a login, with a wrong password, a sending limit or a refused sender. The
  mail arrived once the fault ended, except after a bare 550 (gap 11).
- Invitations and reset codes that are reused, replaced or for someone disabled. Repeated writes with
  the largest replies, and after a new password or a kill.
- Forms, empty bodies and doubled fields in place of `hazards`. Archives, forms and programs with a
  PDF inside them, partial and chunked uploads, and resumed downloads. None cleared a project or got
  the wrong bytes.
- 60 uploads of 20 MiB at once, with 90 live streams open. A history of 33,000 entries, which slowed
  no change or list.
- A second server on the same data, failing writes, and a history file that's missing, cut short or
  altered. Each was refused, and no wrong entry was shown.

In a simulation, I tried a 100-day season, a relay that's down for 60 hours (all 180 notices then
arrived), a full or failing disk, and a clock that's set back. No hosted relay was tried.

### For the owner to decide

These go on from the list above. I saw each happen.

8. **Someone who has an account can't become the organizer.** Bo is a teacher. Restart with
   `ORGANIZER_EMAIL=bo@example.com`. The server starts, but Bo gets 403 for `GET /people`, and the next
   dropped objection is mailed only to Olga. NOTES.md says that each organizer's address gets one.
   I don't count it as a bug, since it's how the library starts, and the log warns of it. But a
   successor is likely to be a teacher or reviewer already, and README.md doesn't say that she needs
   a second address.
9. **A send-back can reach no teacher.** Ann leaves and is disabled, Rae sends "Mice" back, and then
   Olga hands Ann's projects to Bo. Only Rae is mailed. The teacher's notice is dropped while Ann is
   disabled, and a handover mails nobody, so Bo isn't told that a student has to revise.
10. **A handover to the wrong person can't be undone.** Ann's "Mice" goes to Bo by mistake. Handing it
    back also gives Ann his own "Beans", for which he then gets 404. No route moves just some projects.
11. **A misconfigured relay can lose every notice.** One that answered each address with `550 relay
    not permitted` had all five waiting notices given up at once. None came after it was put right,
    and no route sends them again. Only the log says so.
12. **A handover can leave a project with no reviewer.** Rae is alone on `animal_care`, and is handed
    "Fish". It stays in her queue, and her decision gets 403 `own_project`. The organizer isn't warned
    to seat someone else.
