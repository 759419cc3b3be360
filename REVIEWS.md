# Reviews

## 2027-01-07, at 9bc1861

I found two bugs, and no way to clear a project without the approvals that its flags require.

I ran the built server against a local STARTTLS relay, and tried:
- About 2,900 random steps by six people, with restarts. Replies, lists, queues, histories, downloads
  and who was mailed all matched a model that I wrote for this review.
- Eight callers uploading, deciding and handing over at once, through twelve kills, and retrying
  under their keys. No accepted upload or decision was lost or doubled.
- Strangers, live events, a key reused for another file, an upload that's cut short, and one whose
  teacher is disabled meanwhile. Odd titles, comments, addresses, queries and cursors.
- A relay that defers or refuses one address, or lacks SMTPUTF8. Nobody else's mail was held up.
- 25,000 projects, a handover of 1,000 of the largest (0.4 s), the organizer's daily limit, and the
  10 GiB limit across a handover.
- A stored PDF that's altered, swapped, cut short or missing, and a journal that's cut short. No
  wrong bytes were ever served.

### Bugs

**1. A former organizer can't be shut out.**
- Input: start with `ORGANIZER_EMAIL=olga@example.com`. Ann registers "Mice" and uploads a file. Olga
  leaves, so restart with `ORGANIZER_EMAIL=pia@example.com`. Pia sends `PATCH /people/OLGA_ID` with
  `{"disabled": true}`.
- Right answer: 200, and Olga is kept out. README.md says that the organizer sets `disabled`, with no
  exception, and NOTES.md expects the organizer's address to change over time. There's no other way
  to end her access, or that of someone who has stolen her account.
- What it did: 403 `outranked`. Olga then logged in, downloaded Ann's file, handed "Mice" to herself,
  withdrew it for good, and disabled Ann.

**2. A good upload is accepted and thrown away if the stored copy is damaged.** It takes a damaged
disk or an incomplete restore to get here.
- Input: Ann uploads A to a project with `animals`. Stop the server, cut A's file in data/blobs to 12
  bytes, and start it. Downloading A gets 503, as it should. Ann uploads A again. Then she uploads B,
  and A once more.
- Right answer: after an upload of A gets 200, A downloads. The server has been sent the very bytes
  that the history names, and by rule 8 that file is never to be lost. Failing that, the upload
  should be refused.
- What it did: each upload got 200, and the last put the project in the queue and mailed its reviewer
  "approval needed". A still got 503, also after a restart, and only the damaged copy was on disk.
  It's the same if the file is missing.

### For the owner to decide

README.md or NOTES.md allows each of these. I saw each happen, and it could hurt someone.

New with handovers:
1. **A teacher can approve a plan that she uploaded.** Rae sits on `animal_care`, and gets 403
   `own_project` for her own project. Once it's handed to Bo, she approves the same file. Handed
   back, it's hers and `cleared`, on her approval alone.
2. **Withdrawn projects stay behind** (the open question in NOTES.md). After a handover the old
   teacher still downloads their files, and the new one gets 404.

Kept by an earlier ticket's "today's behavior stays":

3. **Unticking a flag before the board decides clears the project.** It isn't in `?dropped=true`, and
   the organizer isn't mailed. The board's reviewers are only told "not required".
4. **A new hazard can be cleared unread.** The committee approves with `chemicals`, and the teacher
   adds `microbes`. The project stays `cleared`, and nobody is mailed.
5. **A send-back can be shed with the plan unchanged.** Rae sends A back, and the teacher uploads B
   and then A. Rob's approval of A now clears it.
6. **A second send-back of the same file mails nobody,** so the teacher isn't told of its new comment.
7. **A project can stall.** A send-back by a reviewer who's since been disabled gives the others 409
   until the file is revised. Nobody hears of a board with no reviewer, or of a notice that the relay
   refused.
