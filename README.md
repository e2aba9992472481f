# Expiring rendering test waivers

An HTTP service that lets graphics programmers excuse failing image tests for a while, without
letting overlapping waivers hide a defect forever.

Build machines report a difference score for each **combination** of scene, graphics card, driver
and quality setting. A combination whose latest score is over the tolerance blocks the build, unless
one waiver holds it and meets all three of these:

- The score is no worse than the waiver's `limit`.
- The waiver's date, or its milestone's date, hasn't begun. Days are UTC's.
- The combination has days left: 14 in all, or 90 once a lead approves an extension of that waiver.

A day counts if the combination was failing and excused at any time in it. The count belongs to the
combination, so no new, renamed, split or overlapping waiver resets it. Passes in three builds in a
row trim a combination from its waivers. An admin can change all of these numbers.

A lead can retire a combination that isn't tested any more, and it then doesn't block. A result brings
a retired or forgotten combination back only if it changes its latest result, by being from a later
build, or worse in the same build. Any other is saved and counted in the receipt, but its combination
stays as it was, needs no room and takes over nothing. So it's safe to send a batch again.

## A new driver, or a scene's new name

A lead declares the change once, ideally before the farm switches, by sending
`{"field": "driver", "from": "551", "to": "552"}` to `POST /replacements`. That leads from each
combination on 552 back to the same one on 551, its **predecessor**. If that was never reported, or
has been forgotten, every replacement that leads further back is followed, as far as a combination
that's listed. Each forgotten one on the way is a predecessor too.

A combination takes over from all its predecessors in the batch that first reports it. One that has
been reported already takes over from those that a new replacement leads back to, and the reply
counts these as `handed_over`. Taking over does three things:

- Its days before today become the largest of its own and theirs, and today counts if it did for any.
- It joins each waiver in force that holds one of the **nearest**, unless that waiver has trimmed it
  or one of them. Of those that it takes over from in that request, and that aren't forgotten, the
  nearest are all that are the fewest replacements away.
- A predecessor is retired if its latest result is from an earlier build than the successor's. So two
  drivers can run side by side, and declaring the replacement again finishes the switch.

No score or pass is inherited. A combination's `replaces` lists all that it has taken over from.

**The rule on waivers has a limit: it only sees a trim of one of the nearest.** Say that a waiver holds
fog/551 and has trimmed fog/552, and fog is renamed to mist. Then mist/552 stays out of that waiver. But
a successor joins it, and a regression can be excused, in each of these cases:

- fog/552 is forgotten before mist/552 is first reported.
- 551→552 is declared again afterward. That leads back to fog/551, and not to fog/552.
- Another that the waiver holds is nearer. If it holds mist/551, and both 551→553 and 552→553 are
  declared, mist/553 joins it, since fog/552 is two replacements away.

It cuts the other way too. If the nearest has no waiver, a successor gets none from further back.

## Forgetting an old driver

Retired combinations stay in the lists, and keep their waivers open. A lead clears a driver's away by
sending `{"driver": "551"}` to `POST /combinations/forget`. That forgets those on 551 that are retired,
and the reply counts them as `forgotten`. It never changes what blocks.

- A forgotten combination is gone from `GET /combinations` and from every waiver, open or ended. A
  waiver in force that's left holding nothing is withdrawn.
- A waiver or a retirement that names it gets 409, and a new replacement hands nothing over to it.
- If a result brings it back, it's listed without its old waivers. Like a new one, it needs room in
  the quota, and takes over from its predecessors in that batch.
- **Its excused days and its results are kept.** It comes back with them, and a successor still takes
  over those days, and names it in `replaces`.

## Running it

    stet build
    ADMIN_NAME=root ADMIN_PASSWORD='a long password' tmp/main

It listens on `HOST` (127.0.0.1) and `PORT` (8080), and saves its data in the folder `DATA` (data).
In another shell:

```sh
api() { curl -s -H "Authorization: Bearer $1" -X "$2" "127.0.0.1:8080$3" ${4:+--json "$4"}; echo; }
field() { python3 -c "import json, sys; print(json.load(sys.stdin)['$1'])"; }
log_in() { curl -s 127.0.0.1:8080/login -d "name=$1&password=a+long+password" | field token; }
fog='{"scene": "fog", "gpu": "rtx-4090", "driver": "551.23", "quality": "high"}'

root=$(log_in root)
api $root POST /members '{"name": "pat", "password": "a long password", "role": "programmer"}'
api $root PUT /milestones/beta '{"date": "2099-06-01", "is_release": true}'
farm=$(api $root POST /machines '{"label": "farm"}' | field key)

api $farm POST /builds/1001/results '{"results": [{"combination": '"$fog"', "score": 0.04}]}'
api $(log_in pat) POST /waivers \
  '{"title": "Banding", "limit": 0.05, "until": {"milestone": "beta"}, "combinations": ['"$fog"']}'
api $farm GET /blockers/today    # Nothing blocks today's build,
api $farm GET /blockers/release  # but fog will block beta.
```

## Routes

A lead may do all that a programmer may, and an admin all that a lead may. Only machines report scores.

| Route | Who | Body, or what it's for |
|-|-|-|
| `GET /blockers/today` | people, machines | `is_blocked`, the numbers `blocking` and `excused`, and the blockers |
| `GET /blockers/release` | people, machines | The same on the next release's day, if no score or waiver changes |
| `GET /combinations` | people, machines | Each one's status, `excused_days` and what it `replaces`. Filter by `scene`, `gpu`, `driver` or `quality` |
| `POST /builds/:name/results` | machines | `{results: [{combination, score}]}`. Give each build a new name |
| `POST /combinations/retire` | leads | `{combinations}` that aren't tested any more, and so shouldn't block |
| `POST /combinations/forget` | leads | `{driver}`, whose retired combinations leave every list and waiver |
| `POST /replacements` | leads | `{field, from, to}`, where `field` is `driver` or `scene`. An optional `gpu` limits it to one card |
| `GET /replacements` | people | Oldest first |
| `POST /waivers` | people | `{title, limit, until, combinations}` |
| `GET /waivers`, `GET /waivers/:id` | people | Filter by `status`: `open`, `expired`, `withdrawn` or `recovered` |
| `PATCH /waivers/:id` | its owner, leads | `{title}`. The reply leaves out its combinations |
| `POST /waivers/:id/split` | its owner, leads | `{title, combinations}` to move to a new waiver on the same terms |
| `DELETE /waivers/:id` | its owner, leads | Withdraws it |
| `POST /waivers/:id/extensions` | its owner, leads | `{until, reason}` |
| `GET /extensions` | people | Filter by `status`: `pending`, `approved`, `denied` or `lapsed` |
| `POST /extensions/:id/approve`, `…/deny` | leads | Nobody approves their own request |
| `GET /milestones`, `PUT /milestones/:name` | people read, leads set | `{date, is_release}` |
| `GET /policy`, `PUT /policy` | people read, admins set | `{tolerance, passes_to_trim, free_days, max_days}`, at first 0.01, 3, 14 and 90 |
| `GET /members`, `POST /members` | people read, admins add | `{name, password, role}`: `programmer`, `lead` or `admin` |
| `PUT /members/:id` | admins | `{role, is_disabled}`, for anyone but themselves |
| `GET /machines`, `POST /machines`, `DELETE /machines/:id` | admins | `{label}`, with `password` from ten minutes after login |
| `POST /login`, `/logout`, `/password` | people | `{name, password}`, nothing, and `{password, new_password}` |

`until` is `{"date": "2027-06-01"}` or `{"milestone": "beta"}`. A blocker's `reason` is `no_waiver`,
`over_limit`, `out_of_days` or `waiver_expired`. A reply with `items` is one page: pass its `next` as
`?from=`, and set its size with `?limit=`. An error is `{"error": CODE, "message": TEXT}`.

## What's proved

The proofs take the store's word for how its tables and indexes work. They're about calls that
finish, and don't show that a valid request is accepted.

**Of the answers:**

- `is_blocked` is true exactly when some stored combination's latest result failed, it isn't retired,
  and none of its waivers meets all three conditions at the top of this page. The same goes for each
  combination's `blocking` status. So nothing worse than a waiver's limit is covered by it. Which
  day a route asks about, the `reason`, the totals, the pages and the JSON are only tested.
- When a later build first reports a combination, its worst score in that batch becomes its latest
  result, which passes exactly when it's within the tolerance. Any score over the tolerance in an
  accepted batch is saved as a failure, unless the combination has 20 later builds. Looking up a build
  by its name is only tested.
- Recording a result loses no failure until there are 20 later builds, and a run of passes that
  counts as a recovery comes wholly after every failure.
- While a combination's score and waivers stay the same, its count of excused days is what going
  through the calendar a day at a time would give, unless the clock is set back. Passing time never
  lowers it, or raises it past what one of those waivers allows, though taking over can raise it
  further. That the counting uses the right score and waivers is only tested.
- A successor retires only what it takes over from, and only if that one's latest result is from an
  earlier build than its own. That those really are its predecessors is checked on every change.
- Given a successor's predecessors and how far away each is, it joins exactly the waivers that are
  described above. Finding the predecessors, and the shortest way to each, is only tested.
- Forgetting a driver doesn't change what blocks today or in any forecast. It can change what blocks
  once more results or replacements arrive, since what's forgotten loses its waivers and its trims.
- Forgetting takes exactly that driver's retired combinations, removes them from every waiver, and
  keeps their counts and results. It only withdraws a waiver that's in force and holds nothing. That it
  withdraws all of those, the number in its reply, and that the lists leave out what's forgotten are
  only tested.
- The next release is the earliest that's today or later.

**Of every route and job:**

- None lowers or deletes a saved count of excused days. The count that you're shown also has the days
  since it was last saved, and keeping those is checked on every change.
- None changes a waiver's limit.
- None saves a score over the tolerance as a pass, or reorders the builds. Only a later build
  improves on a combination's latest result.
- None marks a combination as trimmed unless its saved history ends in the required run of passes,
  each from a different build. A combination otherwise leaves a waiver only for a part that's split
  from it, by being forgotten, or as the waiver is marked expired or withdrawn. A waiver that ends is
  left holding nothing.
- None forgets a combination that wasn't retired already, or brings back one that's retired or
  forgotten without changing its latest result.
- None saves a takeover that leaves the successor with fewer days than its predecessor had.
- None adds a combination to an existing waiver, unless the waiver is in force, doesn't list it as
  trimmed, and holds one that it has taken over from. A part that's split off has its source's terms,
  and holds only what it took from that source. Any other new waiver has `free_days` at most.
- A waiver's terms change only while it's in force, and only to its milestone's date, or to the end
  that a newly approved extension asked for, with `max_days` at most.
- An extension is saved in its sender's name, isn't edited, and is decided once at most. It's only
  asked for or decided while its waiver is in force. Only a lead who didn't ask for it approves it.

**Checked on every change,** and not proved. A request that would break one of these gets 500, and
none of it is saved:

- No past excused day is lost or invented. Today counts exactly when it did already, or the
  combination is excused after the change. A successor gets exactly the count that's described above.
  That takes the clock's word for the date.
- Only a lead declares a replacement, and it's never edited. A combination takes over only from a
  predecessor, and only as it's first reported, as it comes back from being forgotten, or as that
  replacement is declared. It only joins a waiver that held one of the nearest, and had trimmed none
  of them.
- Only a lead forgets a combination. It stays retired, and no waiver holds it, until a machine brings
  it back.
- Only a machine changes a combination's results. Only a lead, or a successor with a later build,
  retires one. Any change to its latest result brings it back.
- Only its owner or a lead withdraws a waiver, none expires early, and one that has ended stays so.
- Only a lead gives a waiver more time or sets a milestone, and only an admin sets the policy.

**Only tested:** the rest, including that valid requests are accepted and saved as they were sent,
which batches the quota refuses, that what recovers does get trimmed, the other permissions, and
surviving crashes. So is that a successor finds every predecessor, and retires those that it should.
src/state.tests breaks each stored rule on purpose. Generated stories of batches, waivers, extensions,
retirements, replacements, forgetting and changes of policy compare the server with a plain day-by-day
model. Their batches may be late or repeated.

## At full size

At the quota of 200,000 combinations, all failing and 8,000 of them in waivers, test/largest.py's
slowest request took up to a second, and the server used 200 MB. With every one in ten waivers,
measured by hand, it used 2.3 GB, started in 8 s and took up to 3 s to list the blockers. When 40 such
requests came at once, half of them got 429, so have a build retry on that.

test/full_farm.py moves all 200,000 to a new driver, and slow/full_farm.sh does that with the longest
names. A replacement that's declared ahead is cheap, and no batch of 1,000 then took over 0.3 s. One
that's declared late or again is a single change, and other writes wait for it:

| Handed over at once, with the longest names | Time | Peak memory |
|-|-|-|
| 200,000 that had taken over already | 9 s | under 2.3 GB |
| 200,000, each joining one waiver | 24 s | 2.3 GB |
| 40,000, each joining ten waivers | 20 s | 2.3 GB |
| 200,000, each joining ten waivers | Stopped by hand, unfinished | Not measured |

**A change that takes over 10 s while other writes are waiting gets 503,** and saves nothing. So hand
over a farm of that size one `gpu` at a time, or while it's idle. Withdrawing a waiver that had grown
to 200,000 combinations took 11 s, so the same goes for that.

test/over_quota.py switches a farm that's one past the quota. A successor takes over from every
forgotten driver on its way back, so a long run of those costs more. Past 13, a batch of 1,000 took
0.5 s, and a full farm 0.7 GB more. Past 100, with the longest names, a batch took up to 7 s and 1.1 GB.

Forgetting is a single change too, so do that while the farm is idle if its waivers are this large:

| Forgotten at once, with the longest names | Time | Peak memory |
|-|-|-|
| 200,000 in no waiver | 6 s | 0.4 GB |
| 200,000, each in one waiver | 16 s | 1 GB |
| 200,000, each in ten waivers | 95 s | 7 GB |
