# Expiring rendering test waivers

This HTTP service lets graphics programmers excuse failing image tests for a while, without letting
overlapping waivers hide a defect forever.

A studio's build machines render scenes and compare them with approved pictures. They report a
difference score for each **combination** of scene, graphics card, driver and quality setting. When one
fails for a known reason, a programmer opens a **waiver** for it. The service then says what blocks
today's build, and what will block the next release.

## The everyday job

Build the server and start it. It listens on `HOST` (127.0.0.1) and `PORT` (8080), and saves its data in
the folder `DATA` (data).

```sh
stet build
ADMIN_NAME=root ADMIN_PASSWORD='a long password' tmp/main
```

Run the rest in another shell, which needs curl and Python 3. First the admin adds a programmer, a build
machine and a release:

```sh
api() { curl -s -H "Authorization: Bearer $1" -X "$2" "127.0.0.1:8080$3" --json "$4"; echo; }
field() { python3 -c "import json, sys; print(json.load(sys.stdin)['$1'])"; }
log_in() { curl -s 127.0.0.1:8080/login -d "name=$1&password=a+long+password" | field token; }
ask() { curl -s -H "Authorization: Bearer $1" "127.0.0.1:8080$2"; echo; }

root=$(log_in root)
api $root POST /members '{"name": "pat", "password": "a long password", "role": "programmer"}'
api $root PUT /milestones/beta '{"date": "2099-06-01", "is_release": true}'
farm=$(api $root POST /machines '{"label": "farm"}' | field key)
```

Then a build reports a failure, and the programmer waives it until the release:

```sh
fog='{"scene": "fog", "gpu": "rtx-4090", "driver": "551.23", "quality": "high"}'
api $farm POST /builds/1001/results '{"results": [{"combination": '"$fog"', "score": 0.04}]}'
ask $farm /blockers/today | field is_blocked    # True

api $(log_in pat) POST /waivers \
  '{"title": "Banding", "limit": 0.05, "until": {"milestone": "beta"}, "combinations": ['"$fog"']}'
ask $farm /blockers/today | field is_blocked    # False
ask $farm /blockers/release | field is_blocked  # True, since the waiver ends as beta's day begins
```

## What blocks a build

A combination whose latest score is over the tolerance, 0.01, blocks the build unless one waiver holds
it and meets all three of these conditions:

- The score is no worse than the waiver's `limit`.
- The waiver's date, or its milestone's date, hasn't begun. Days are UTC's.
- The combination has days left. A waiver needs no lead, and allows 14 excused days in all
  (`free_days`). Once a lead approves an extension of that waiver, it allows 90 (`max_days`).

A day counts if the combination was failing and excused at any time in it. The count belongs to the
combination, so no new, renamed, split or overlapping waiver resets it. Passes in three builds in a
row **trim** a combination from its waivers. An admin can change all of these numbers.

## Routes

A lead may do all that a programmer may, and an admin all that a lead may. Only machines report scores.

| Route | Who | Body, or what it's for |
|-|-|-|
| `GET /blockers/today` | people, machines | `is_blocked`, the numbers `blocking` and `excused`, and the blockers |
| `GET /blockers/release` | people, machines | The same on the next release's day, if no score or waiver changes |
| `GET /combinations` | people, machines | Each one's status, `excused_days` and what it `replaces`. Filter by `scene`, `gpu`, `driver` or `quality` |
| `POST /builds/:name/results` | machines | `{results: [{combination, score}]}`. Give each build a new name |
| `POST /combinations/retire` | leads | `{combinations}` that aren't tested any more, and so shouldn't block |
| `POST /combinations/forget` | leads | `{driver}`, whose retired combinations leave every list and waiver |
| `POST /replacements` | leads | `{field, from, to}`, where `field` is `driver` or `scene`. An optional `gpu` limits it to one card |
| `GET /replacements` | people | Oldest first |
| `POST /waivers` | people | `{title, limit, until, combinations}` |
| `GET /waivers`, `GET /waivers/:id` | people | Filter by `status`: `open`, `expired`, `withdrawn` or `recovered` |
| `PATCH /waivers/:id` | its owner, leads | `{title}`. The reply leaves out its combinations |
| `POST /waivers/:id/split` | its owner, leads | `{title, combinations}` to move to a new waiver on the same terms |
| `DELETE /waivers/:id` | its owner, leads | Withdraws it |
| `POST /waivers/:id/extensions` | its owner, leads | `{until, reason}` |
| `GET /extensions` | people | Filter by `status`: `pending`, `approved`, `denied` or `lapsed` |
| `POST /extensions/:id/approve`, `…/deny` | leads | Nobody approves their own request |
| `GET /milestones`, `PUT /milestones/:name` | people read, leads set | `{date, is_release}` |
| `GET /policy`, `PUT /policy` | people read, admins set | `{tolerance, passes_to_trim, free_days, max_days}`, at first 0.01, 3, 14 and 90 |
| `GET /members`, `POST /members` | people read, admins add | `{name, password, role}`: `programmer`, `lead` or `admin` |
| `PUT /members/:id` | admins | `{role, is_disabled}`, for anyone but themselves |
| `GET /machines`, `POST /machines`, `DELETE /machines/:id` | admins | `{label}`, with `password` from ten minutes after login |
| `POST /login`, `/logout`, `/password` | people | `{name, password}`, nothing, and `{password, new_password}` |

`until` is `{"date": "2027-06-01"}` or `{"milestone": "beta"}`. A blocker's `reason` is `no_waiver`,
`over_limit`, `out_of_days` or `waiver_expired`. A reply with `items` is one page: pass its `next` as
`?from=`, and set its size with `?limit=`. An error is `{"error": CODE, "message": TEXT}`.

## Retiring and forgetting

A lead can **retire** a combination that isn't tested any more, and it then doesn't block. It stays in
the lists, and keeps its waivers open.

To clear an old driver away, a lead sends `{"driver": "551"}` to `POST /combinations/forget`. That
**forgets** the combinations on 551 that are retired, and the reply counts them as `forgotten`. It never
changes what blocks.

- A forgotten combination is gone from `GET /combinations` and from every waiver, open or ended. A
  waiver in force that's left holding nothing is withdrawn.
- A waiver or a retirement that names it gets 409, and a new replacement hands nothing over to it.
- If a result brings it back, it's listed without its old waivers. Like a new one, it needs room in
  the quota, and takes over from its predecessors in that batch.
- **Its excused days and its results are kept.** It comes back with them, and a successor still takes
  over those days, and names it in `replaces`. So forgetting frees little memory.

A result brings a retired or forgotten combination back only if it changes its latest result, by being
from a later build, or worse in the same build. Any other is saved and counted in the receipt, but its
combination stays as it was, needs no room and takes over nothing. So it's safe to send a batch again.

## A new driver, or a scene's new name

A new driver or a new name makes a new combination, counted from 0. To keep a known defect from getting
fresh days, a lead declares the change once, ideally before the farm switches, by sending
`{"field": "driver", "from": "551", "to": "552"}` to `POST /replacements`. That leads from each
combination on 552 back to the same one on 551, its **predecessor**. If that was never reported, or has
been forgotten, every replacement that leads further back is followed, as far as a combination that's
listed in `GET /combinations`. Each forgotten one on the way is a predecessor too.

A combination takes over from all its predecessors in the batch that first reports it, and is then their
**successor**. One that has been reported already takes over from those that a new replacement leads
back to, and the reply counts these as `handed_over`. Taking over does three things:

- Its days before today become the largest of its own and theirs, and today counts if it did for any.
- It joins each waiver in force that holds one of the **nearest**, unless that waiver has trimmed it
  or one of them. Of those that it takes over from in that request, and that aren't forgotten, the
  nearest are all that are the fewest replacements away.
- A predecessor is retired if its latest result is from an earlier build than the successor's. So two
  drivers can run side by side, and declaring the replacement again finishes the switch.

No score or pass is inherited. A combination's `replaces` lists all that it has taken over from.

### The limit of the rule on waivers

**That rule only sees a trim of one of the nearest.** Say that a waiver holds fog/551, which is the scene
fog on driver 551, and has trimmed fog/552. If fog is then renamed to mist, mist/552 stays out of that
waiver. But a successor joins it, and a regression can be excused, in each of these cases:

- fog/552 is forgotten before mist/552 is first reported.
- 551→552 is declared again afterward. That leads back to fog/551, and not to fog/552.
- Another that the waiver holds is nearer. If it holds mist/551, and both 551→553 and 552→553 are
  declared, mist/553 joins it, since fog/552 is two replacements away.

It cuts the other way too. If the nearest has no waiver, a successor gets none from further back.

## What's proved, checked and tested

A rule is kept in one of three ways. `stet prove` shows that a proved rule holds for every input. A
checked rule is enforced by the server on every change. The rest is only tested, by `stet test --scripts`.

### Proved

The proofs take the store's word for how its tables and indexes work. They're about calls that finish,
and don't show that a valid request is accepted.

**Blocking**

- For a given day, `is_blocked` is true exactly when some combination's latest result failed, it isn't
  retired, and none of its waivers meets all three conditions above. The same goes for each
  combination's `blocking` status. So a waiver covers nothing worse than its limit.
- The next release is the earliest that's today or later.

**Results**

- When a later build first reports a combination, its worst score in that batch becomes its latest
  result, which passes exactly when it's within the tolerance.
- Any score over the tolerance in an accepted batch is saved as a failure, and recording more results
  doesn't lose it, unless the combination has 20 later builds.
- No route or job saves a score over the tolerance as a pass, or reorders the builds. Only a later build
  improves on a combination's latest result.

**Excused days**

- No route or job lowers or deletes a saved count of excused days.
- Given a score and waivers that stay the same, the count is what going through the calendar a day at a
  time would give, unless the clock is set back.
- Passing time never lowers a count, or raises it past what one of those waivers allows, though taking
  over can raise it further.

**Waivers and extensions**

- A waiver's limit never changes. Its other terms change only while it's in force, and only to its
  milestone's date, or to the end that a newly approved extension asked for, with `max_days` at most.
- A part that's split off has its source's terms, and holds only what it took from that source. Any
  other new waiver has `free_days` at most.
- A combination is only trimmed if its saved results end in the required run of passes, each from a
  different build. That run comes after every failure.
- A combination otherwise leaves a waiver only for a part that's split from it, by being forgotten, or as
  the waiver is marked expired or withdrawn. A waiver that ends is left holding nothing.
- An extension is saved in its sender's name, isn't edited, and is decided once at most. It's only asked
  for or decided while its waiver is in force. Only a lead who didn't ask for it approves it.

**Retiring and forgetting**

- Only a combination that was retired already is forgotten, and none that's retired or forgotten comes
  back unless its latest result changes.
- Forgetting takes exactly that driver's retired combinations, removes them from every waiver, and keeps
  their counts and results. It only withdraws a waiver that's in force and holds nothing.
- Forgetting doesn't change what blocks today or in any forecast. It can change what blocks once more
  results or replacements arrive, since what's forgotten loses its waivers and its trims.

**Taking over**

- No takeover leaves the successor with fewer days than its predecessor had.
- A successor retires only what it takes over from, and only if that one's latest result is from an
  earlier build than its own.
- An existing waiver only gains a combination if it's in force, doesn't list that combination as trimmed,
  and holds one that it has taken over from.
- Given a successor's predecessors and how far away each is, it joins exactly the waivers that are
  described above.

### Checked on every change

These aren't proved. A request that would break one gets 500, and none of it is saved.

- No past excused day is lost or invented, including those since a count was last saved. Today counts
  exactly when it did already, or the combination is excused after the change. A successor gets exactly
  the count that's described above. All of this takes the clock's word for the date.
- Only a machine changes a combination's results.
- Only a lead gives a waiver more time or sets a milestone, and only an admin sets the policy.
- Only its owner or a lead withdraws a waiver, none expires early, and one that has ended stays so.
- Only a lead, or a successor with a later build, retires a combination. Any change to its latest result
  brings it back.
- Only a lead forgets a combination. It stays retired, and no waiver holds it, until a machine brings it
  back.
- Only a lead declares a replacement, and it's never edited.
- A combination takes over only from a real predecessor, and only as it's first reported, as it comes
  back from being forgotten, or as that replacement is declared. It only joins a waiver that held one of
  the nearest, and had trimmed none of them.

### Only tested

Everything else is only tested. These matter most:

- Valid requests are accepted, are saved as they were sent, and survive a crash.
- A route asks about the right day, and gives the right `reason`, totals, pages and JSON.
- A build is found by its name, and the quota refuses just the batches that it should.
- Days are counted by the right score and waivers, and what recovers does get trimmed.
- Forgetting withdraws every waiver that it empties, replies with the right number, and takes what it
  forgets out of the lists.
- A successor finds every predecessor by the shortest way, and retires all that it should.
- Each role is kept to its own routes, beyond the permissions that are listed above.

Generated stories of batches, waivers, extensions, retirements, replacements, forgetting and changes of
policy compare the server with a plain day-by-day model. Their batches may be late or repeated. Other
tests break each of the server's checks on purpose.

## Running a large farm

The quota is 200,000 combinations. These figures were measured on four cores with that many, all failing
and with the longest names.

| Waivers on each combination | None | One | Ten |
|-|-|-|-|
| Memory in everyday use | 0.1 GB | 0.4 GB | 2.3 GB |
| Starting | 1 s | 3 s | 14 s |
| A batch of 1,000 results | 0.1 s | 0.1 s | 0.1 s |
| Listing today's blockers | 0.3 s | 1.3 s | 6 s |
| Forgetting all of them | 5 s | 19 s | 104 s, and 7 GB |

A replacement that's declared late took 10 s and 1 GB to hand over all 200,000, or 28 s and 2 GB when
each joined a waiver. Allow far longer if each joins several.

- **Declare a replacement ahead,** so that each batch hands over only its own combinations. If it's late
  or declared again, do it one `gpu` at a time, or while the farm is idle.
- **A change that takes over 10 s while other writes are waiting gets 503,** and saves nothing.
  Forgetting can't be done in parts, so forget a large farm while it's idle. The same goes for
  withdrawing a waiver that has grown to hold most of the farm.
- **Have a build retry on 429,** which it may get when many ask for the blockers at once.
- A successor takes over from every forgotten driver on its way back, so a long run of those makes a
  switch slower and takes more memory.
