# Expiring rendering test waivers

An HTTP service that lets graphics programmers excuse failing image tests for a while, without
letting overlapping waivers hide a defect forever.

Build machines report a difference score for each **combination** of scene, graphics card, driver
and quality setting. A combination whose latest score is over the tolerance blocks the build, unless
one waiver holds it and meets all three of these:

- The score is no worse than the waiver's `limit`.
- The waiver's date, or its milestone's date, hasn't begun. Days are UTC's.
- The combination has days left: 14 in all, or 90 once a lead approves an extension of that waiver.

A day counts if the combination was failing and excused at any time in it. The count belongs to the
combination, so no new, renamed, split or overlapping waiver resets it. Passes in three builds in a
row trim a combination from its waivers. An admin can change all of these numbers.

## Running it

    stet build
    ADMIN_NAME=root ADMIN_PASSWORD='a long password' tmp/main

It listens on `HOST` (127.0.0.1) and `PORT` (8080), and saves its data in the folder `DATA` (data).
In another shell:

```sh
api() { curl -s -H "Authorization: Bearer $1" -X "$2" "127.0.0.1:8080$3" ${4:+--json "$4"}; echo; }
field() { python3 -c "import json, sys; print(json.load(sys.stdin)['$1'])"; }
log_in() { curl -s 127.0.0.1:8080/login -d "name=$1&password=a+long+password" | field token; }
fog='{"scene": "fog", "gpu": "rtx-4090", "driver": "551.23", "quality": "high"}'

root=$(log_in root)
api $root POST /members '{"name": "pat", "password": "a long password", "role": "programmer"}'
api $root PUT /milestones/beta '{"date": "2099-06-01", "is_release": true}'
farm=$(api $root POST /machines '{"label": "farm"}' | field key)

api $farm POST /builds/1001/results '{"results": [{"combination": '"$fog"', "score": 0.04}]}'
api $(log_in pat) POST /waivers \
  '{"title": "Banding", "limit": 0.05, "until": {"milestone": "beta"}, "combinations": ['"$fog"']}'
api $farm GET /blockers/today    # Nothing blocks today's build,
api $farm GET /blockers/release  # but fog will block beta.
```

## Routes

A lead may do all that a programmer may, and an admin all that a lead may. Only machines report scores.

| Route | Who | Body, or what it's for |
|-|-|-|
| `GET /blockers/today` | people, machines | `is_blocked`, the numbers `blocking` and `excused`, and the blockers |
| `GET /blockers/release` | people, machines | The same on the next release's day, if no score or waiver changes |
| `GET /combinations` | people, machines | Each one's status and `excused_days`. Filter by `scene`, `gpu`, `driver` or `quality` |
| `POST /builds/:name/results` | machines | `{results: [{combination, score}]}`. Give each build a new name |
| `POST /combinations/retire` | leads | `{combinations}` that aren't tested any more, and so shouldn't block |
| `POST /waivers` | people | `{title, limit, until, combinations}` |
| `GET /waivers`, `GET /waivers/:id` | people | Filter by `status`: `open`, `expired`, `withdrawn` or `recovered` |
| `PATCH /waivers/:id` | its owner, leads | `{title}` |
| `POST /waivers/:id/split` | its owner, leads | `{title, combinations}` to move to a new waiver on the same terms |
| `DELETE /waivers/:id` | its owner, leads | Withdraws it |
| `POST /waivers/:id/extensions` | its owner, leads | `{until, reason}` |
| `GET /extensions` | people | Filter by `status`: `pending`, `approved`, `denied` or `lapsed` |
| `POST /extensions/:id/approve`, `…/deny` | leads | Nobody approves their own request |
| `GET /milestones`, `PUT /milestones/:name` | people read, leads set | `{date, is_release}` |
| `GET /policy`, `PUT /policy` | people read, admins set | `{tolerance, passes_to_trim, free_days, max_days}`, at first 0.01, 3, 14 and 90 |
| `GET /members`, `POST /members` | people read, admins add | `{name, password, role}`: `programmer`, `lead` or `admin` |
| `PUT /members/:id` | admins | `{role, is_disabled}` |
| `GET /machines`, `POST /machines`, `DELETE /machines/:id` | admins | `{label}`, with `password` from ten minutes after login |
| `POST /login`, `/logout`, `/password` | people | `{name, password}`, nothing, and `{password, new_password}` |

`until` is `{"date": "2027-06-01"}` or `{"milestone": "beta"}`. A blocker's `reason` is `no_waiver`,
`over_limit`, `out_of_days` or `waiver_expired`. A reply with `items` is one page: pass its `next` as
`?from=`, and set its size with `?limit=`. An error is `{"error": CODE, "message": TEXT}`.

## What's proved

- A combination blocks exactly when its latest result failed, it isn't retired, and no one of its
  waivers meets all three conditions above. So nothing worse than a waiver's limit is covered by it.
  Finding a combination's waivers and building the lists of blockers are only tested.
- Given a score and waivers, the count of excused days is the same as going through the calendar a
  day at a time. It never falls, and never grows past what one of those waivers allows.
- No route or job lowers or deletes a saved count, or changes a waiver's limit.
- No route or job marks a combination as trimmed unless its saved history ends in the required run
  of passes, each from a different build. That the history loses no earlier failure is only tested.

**Checked on every change,** before it's saved: it neither loses nor invents past excused days; a
waiver that has ended stays so; only a lead gives a waiver more time or sets a milestone; nobody
approves their own extension; and only an admin sets the policy.

**Only tested:** the rest, including comparing a score with the tolerance, that what recovers does
get trimmed, choosing the next release, the other permissions, and surviving crashes. Generated
stories compare the server with a plain day-by-day model. At the quota of 200,000 combinations, all
failing, test/largest.py's slowest request took a third of a second, and the server used 200 MB.
