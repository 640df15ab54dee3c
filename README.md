# Island Airfield Lighting

This program tells an airport's tower whether the runway's lights are good enough to land by, and tells its electrician what to repair when they aren't. It's a TCP server that plays the lighting's regulators and lamps. Callers select the landing direction, report the visibility and report failures. The server ramps the circuits, judges the dark lamps against the electrician's limits, and warns before the runway closes.

## Running it

Build the server and start it, with a token of your own for the electrician. It saves everything in the `--data` folder.

    stet build
    ELECTRICIAN_TOKENS=nikos:put-a-long-random-token-here tmp/main --listen 127.0.0.1:9000 --data data

Then connect with any line-based client, such as `nc 127.0.0.1 9000`. Type the lines that are marked `>`, without the mark.

On a new airfield, the tower selects runway 09, and two neighboring lamps fail on its north edge. That closes the runway, and changing one of them would reopen it:

    > SELECT 09
    OK
    > FAIL LAMP north 7
    OK
    > FAIL LAMP north 8
    OK
    > STATUS
    OK runway=09 state=unusable visibility=0 brightness=5 09=unusable 27=unusable dark=2 min09=none min27=none
    > REPAIRS 09
    OK 1
    REPAIR LAMP north 8

The even lamps are on circuit `b`, which is live. So the electrician signs in and tags it, which kills it. After changing the lamp, they report the repair and take the tag off:

    > SIGNIN put-a-long-random-token-here
    OK
    > TAG north b
    OK
    > REPAIR LAMP north 8
    OK
    > UNTAG north b
    OK

Wait three seconds for the circuit to ramp up, and the runway is usable:

    > STATUS
    OK runway=09 state=usable visibility=0 brightness=5 09=marginal 27=marginal dark=1 min09=0 min27=0

It's also *marginal*, which means that one more failed lamp could close it, since lamp 7 is still dark. A lamp is *dark* if it has failed or its circuit is *cut off*, by a tag or by a failed regulator or supply. Being switched off doesn't count.

Read [Before you rely on it](#before-you-rely-on-it) before anyone works on a circuit or lands by these answers.

## What's proved

**The circuits**
- The approach lights for opposite directions are never on together.
- A circuit that's cut off is dead.
- A circuit's target is the step for the visibility, 0 with no direction selected, or 5 in an inspection. But it's always 0 if the circuit is cut off, or lights the far approach. Worse visibility never calls for dimmer lights.
- No command turns a circuit up. The ramp moves it one step at a time, and ten beats with no command between them bring every circuit to its target.

**The commands**
- Each command changes just its own setting, failure or tag, and kills just the circuits that it cuts off.
- Nothing that's sent without signing in takes off a tag, clears a failure, changes a limit, or starts or moves an inspection. Only `INSPECT off` ends one. Nobody is signed in unless Stet's token check has accepted their token.
- A change is accepted only after a save has succeeded.
- Every row has a limit from 0, and five at most, and none is stricter than one for worse weather. The electrician's well-formed `LIMIT` is refused exactly when it would break that, and then changes nothing.

**The judgments,** at every visibility
- A row is unusable exactly when it's over the limit that applies, and a direction exactly when a row that it needs is. Each dark lamp counts once, and neighbors go by their place along the row, whichever circuits feed them.
- A wholly dark row closes each direction that needs it, whatever limits were set or saved.
- A row or a direction that's within its limits is marginal exactly when one more failed lamp could close it. A row's critical lamps are just those that would.
- A direction is unusable exactly when the visibility is below its least visibility, or it has none. Better visibility never closes it.
- The tower's `state` is just as the reference says. It's never `off` while a lamp is alight, and when it's `usable`, each row that's needed has a lamp alight.
- Neither an inspection, nor its end, nor a beat of the ramp takes `usable` away. An inspection never changes the reply to `ROWS` or `REPAIRS`.

**The repairs,** at every visibility
- Doing the listed repairs brings the direction within its limits, and skipping any one of them doesn't.
- No other way changes fewer lamps. No job is listed twice, and tags come last.
- An `UNTAG` is listed only if the direction would stay unusable with that tag left on, every other listed job done, and every regulator and supply mended as well.

The proofs take the layout, the first limits and the brightness bands as given, and assume that Stet's store and token check work as they say. Saved data is also checked as it's read, for the first two rules of the circuits and for the order and number of the limits.

## What's only tested

The proofs cover what each change does to the airfield, and how the airfield is judged. That a line leads to the right change, that the save holds it, and that the reply shows the right outcome or judgment, is only tested. So a tagged circuit is proved dead, but it's only tested that `TAG north a` tags `north a`.

- **The protocol:** drawn runs of commands and restarts are checked against a plain model that shares no code with the server. That covers each reply's wording and choice of limits, the `dark` total, the half-second beat, and that an inspection leaves the status line's judgments alone.
- **Signing in:** the right token is accepted, whatever spaces it has, and one token can take off another's tag.
- **Restarts:** a confirmed change to a tag, a limit, a failure or an inspection survives crashes, power failures and failed writes, if the disk keeps what it has saved. Data from three earlier versions still opens.
- **Events:** a watcher hears the latest status, even while its own commands wait for the disk. One that stops reading holds nobody up, and no event splits a listing.
- **Hang-ups:** drawn batches have the same effect whether the caller hangs up or stays, and a shutdown finishes one that takes no more than about three seconds.
- **Connections:** the tests cover callers acting at once, long and slow lines, shutdowns, 200 watchers and a full server.

## Before you rely on it

### Working on the circuits

- **`REPAIRS` doesn't list the `TAG` that has to come before work on a live circuit.** Hang it yourself. `LAMPS` shows which circuit feeds each lamp.
- **A circuit isn't safe to work on until its `TAG` has been answered `OK`.** While nothing can be saved, the lights obey nothing: a tag can't kill a circuit, the tower can't switch the lights, and ramps wait. Changes get `ERR down`, or no reply if the disk hangs, and watchers aren't told of the trouble.
- **There is one electrician.** Any token takes off any tag, so never give one to a second person who works on the circuits. One's `UNTAG` would let a circuit go live under the other.
- **An `UNTAG` that's sent again also takes off a tag that someone has hung in the meantime.**
- **Changing a different lamp can sometimes spare another job, even an `UNTAG`.** The lamps are chosen first, as if every circuit worked. With `LIMIT north 16 1`, `north a` tagged and lamps 8 and 9 failed, the list is `REPAIR LAMP north 9` and `UNTAG north a`, though changing lamp 8 would do alone.
- **An inspection doesn't light the far approach, or a circuit that's cut off.** While `09` is selected, `INSPECT approach27` gets `OK` and shows in the status line, but the row stays dark, and comes up by itself once the tower selects `27` or `off`. So check `CIRCUITS` before you take a dark row for failed lamps.
- **An inspection lasts until someone sends `INSPECT off`,** through a hang-up or a restart, and the tower's `SELECT off` doesn't put it out. Anyone may send that, even while you're walking the row. The tower is still told `usable` while a row is brighter than the visibility calls for, so it has to watch for `inspect` in the status line.

### Trusting the status

- **`usable` means only that the dark lamps are within your limits,** which you can raise until they excuse all but one lamp in each row. Repairs are for one visibility, and may not be enough for a worse one.
- **A plain `LIMIT` sets only the limit from 0,** so easier ones for better weather stay in force. Check `LIMITS` after you tighten one.
- **Anyone may report the visibility, and a report never expires.** So a wrong or stale report keeps your easier limits applying, even through a restart, and the tower can be told `usable` in fog.
- **Each row is judged alone,** by its own limits, and there's no limit on the airfield as a whole. Lamps in different rows aren't neighbors, even at a corner: `threshold09 12` and `north 1` stand 2 m apart, and the runway stays open with both failed.
- **`marginal` warns of lamps only,** and not of a regulator, a supply or a tag. Under the first limits, any one of those takes a direction straight from `usable` to `unusable`. Nor does it warn of falling visibility, so watch `min09` and `min27` for that.
- **A watcher hears the latest status, and not every change.** A failure and its repair that arrive together may give no event, and a watcher that paused reads its old events first.

### Running the server

- **Keep it on a network that you trust.** Nothing is encrypted, and anyone who can reach the port can send whatever doesn't need the token. With no token set, nobody can report a repair, change a limit, inspect a row, or hang or remove a tag.
- **Places on a full server go to whoever came first.** A caller that has sent a line keeps its place however long it's quiet, so enough quiet callers can keep out the tower and the electrician: 448, with 1,024 file descriptors.
- **If the `--data` folder is missing or empty, the server starts a new airfield with no tags.** So after the first run, set `DATA_THERE=1`, and it refuses to start instead.
- **If a data file is cut short after a crash,** the server can start without its latest changes, even tags, and may not say so.
- **Keep a copy of the data if you may go back to an earlier version.** A version with one limit to a row can't open it once this one has saved a change, and one from before `INSPECT` refuses data that holds an inspection. Their data still opens here.

## The airfield

Runway 09/27 is 1,800 m long. Each row has two circuits: `a` feeds its odd lamps from supply `a`, and `b` its even lamps from supply `b`.

| Row | Lamps | Spacing | Needed for | First limits: total, together |
|-|-|-|-|-|
| `approach09`, `approach27` | 30 each | 30 m | its own direction | 4, 1 |
| `threshold09`, `threshold27` | 12 each | 4 m | both | 1, 1 |
| `north`, `south` (the edges) | 31 each | 60 m | both | 4, 1 |
| `center` | 59 | 30 m | both | 8, 1 |

| Visibility in meters | under 800 | from 800 | from 1,500 | from 3,000 | from 5,000 |
|-|-|-|-|-|-|
| Brightness step | 5 | 4 | 3 | 2 | 1 |

Circuits move one step every half second. When the direction changes, the old approach fades out before the new one starts.

## The protocol

A request is one line. The reply is `OK`, `OK …` or `ERR word`, and a listing is `OK n` followed by n lines. Anyone may send these:

| Request | What it does |
|-|-|
| `SELECT 09`, `SELECT 27`, `SELECT off` | Chooses the landing direction, or switches the lights off |
| `VISIBILITY meters` | Reports the visibility |
| `FAIL part` | Reports a failure. The part is `LAMP north 7`, `REGULATOR north a` or `SUPPLY a` |
| `SIGNIN token` | Makes this connection the electrician's. The token is the rest of the line, without the white space around it, and spaces inside it count exactly. At most 1,017 bytes fit |
| `INSPECT off` | Ends the inspection, and the row ramps back to what the tower calls for |
| `STATUS` | One line, as above |
| `WATCH` | From now on, also sends `EVENT` and the status line: at once, and when it changes |
| `ROWS` | Lists each row, as in `north marginal dark=1/4 together=1/1 critical=6,8` |
| `LIMITS` | Lists each row's limits by rising `FROM`, as in `north from=1500 total=16 together=1 applies=no` |
| `CIRCUITS` | Lists each circuit, as in `north a step=2 target=4 supply=ok regulator=ok tagged=no` |
| `LAMPS row` | Lists each lamp as `lit`, `off`, `unpowered` or `failed`, with its circuit, and its place in meters from threshold 09 |
| `REPAIRS 09`, `REPAIRS 27` | Lists the jobs that would make that direction usable, each as the command that reports it done |
| `ROWS AT meters`, `REPAIRS 09 AT meters`, `REPAIRS 27 AT meters` | Answers as if that visibility had just been reported, and changes nothing |

These need the sign-in:

| Request | What it does |
|-|-|
| `TAG row a`, `UNTAG row a` | Hangs a maintenance tag on a circuit, or takes it off |
| `REPAIR part` | Reports that the part has been mended. It needs the sign-in even if the part is sound |
| `LIMIT row total together`, with or without `FROM meters` | Sets how many of the row's lamps may be dark in all, and how many next to each other. `total` has to be less than the row's number of lamps, and `together` may equal it. The limit starts at that visibility, from 0 (the default) to 9999, and replaces any from exactly there |
| `UNLIMIT row FROM meters` | Removes that limit, if there is one. `meters` is 1 to 9999 |
| `INSPECT row` | Turns one row up to step 5 in any weather, in place of any other that's inspected. The other rows follow the tower |

A row is judged by its limit with the greatest `FROM` that isn't above the reported visibility, from the moment that a report is accepted. The first limits are from 0.

### The status line

`state` is for the tower, and is about the selected direction. It's `unusable` while that direction is over its limits. Otherwise it's `ramping` until the opposite approach is out, and every circuit that it needs is either cut off, or at or above the step for the visibility. Then it's `usable`. With no direction selected, it's `ramping` until every circuit is at its target, and then `inspecting` if an inspection is on, or else `off`. `runway=off` only says that no direction is selected.

`09` and `27` are for the electrician, and are judged even with the lights off: `usable`, `marginal` or `unusable`. `ROWS` names the lamps that a marginal row can't afford to lose as `critical`.

`min09` and `min27` say how far the weather can fall. Each is the least visibility at which that direction would be usable or marginal with today's dark lamps, or `none` if there isn't one. They don't depend on the reported visibility, or on whether the lights are on.

While an inspection is on, the line ends with one more field, as in `inspect=north`.

### Errors

These leave the connection open. A badly formed line gets `args` (the wrong words), `range` (a bad number) or `missing` (no such row, lamp, circuit or direction). Next comes `denied` (not signed in), then `order` (the row would have a smaller `total` or `together` at a better visibility than at a worse one), and then `many` (it would have more than five limits).

These close it: `unknown` (no such command), `token` (a wrong one), `long` (a line over 1,024 bytes), `full` (too many callers) and `down`. After `down` or no reply, a change may or may not have been saved. It's safe to send it again, but see the warning about `UNTAG` above.

### Hanging up

A caller may hang up without reading its replies. Every whole line that has reached the server is still obeyed in order, as if the caller had stayed. An unfinished last line is ignored, and an error that closes the connection stops the lines after it. **The limit is 64,000 bytes of unanswered lines,** which is room for 60 commands of the greatest length. Past that, a hang-up may lose the later ones. Over a network, the caller's own machine also throws away what it hasn't delivered when the first reply comes back, so keep such a batch to a few thousand bytes. Only the replies can tell you that a batch was accepted and saved.
