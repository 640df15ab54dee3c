# Island Airfield Lighting

A TCP server that plays a runway's lighting regulators and lamps for a tower panel. Callers select the landing direction, report the visibility, and fail lamps or power supplies. The server ramps the circuits, judges the dark lamps against your limits for that visibility, warns before the runway closes, and lists the repairs that would reopen it. You can also light one row by itself, to inspect its lamps.

## Running it

    stet build
    ELECTRICIAN_TOKENS=nikos:put-a-long-random-token-here tmp/main --listen 127.0.0.1:9000 --data data

Everything is saved in the `--data` folder. If that's missing or empty, the server starts a new airfield with no tags. So after the first run, set `DATA_THERE=1`, and it refuses to start instead. Data from a version with one limit to a row still opens, and those limits start from 0. That version can't open the data once this one has saved a change, so keep a copy if you may go back. Likewise, data from before `INSPECT` opens with no inspection, and those versions refuse data that holds one.

It takes the token to report a repair, change a limit, inspect a row, hang a tag or take one off. So with no token set, nobody can report a repair or do any of the others. Anyone who can reach the port can do all the rest, and nothing is encrypted, so keep it on a network that you trust.

Connect with any line-based client, such as `nc 127.0.0.1 9000`. The lines marked `>` are yours:

    > VISIBILITY 1200
    OK
    > SELECT 09
    OK
    > FAIL LAMP north 7
    OK
    > FAIL LAMP north 8
    OK
    > STATUS
    OK runway=09 state=unusable visibility=1200 brightness=4 09=unusable 27=unusable dark=2 min09=none min27=none
    > REPAIRS 09
    OK 1
    REPAIR LAMP north 8

## The airfield

Runway 09/27 is 1,800 m long. Each row has two circuits: `a` feeds its odd lamps from supply `a`, and `b` its even lamps from supply `b`. A lamp is *dark* if it has failed, or if its circuit is tagged or has lost its regulator or supply. Being switched off doesn't count.

| Row | Lamps | Spacing | Needed for | First limits: total, together |
|-|-|-|-|-|
| `approach09`, `approach27` | 30 each | 30 m | its own direction | 4, 1 |
| `threshold09`, `threshold27` | 12 each | 4 m | both | 1, 1 |
| `north`, `south` (the edges) | 31 each | 60 m | both | 4, 1 |
| `center` | 59 | 30 m | both | 8, 1 |

| Visibility in meters | under 800 | from 800 | from 1,500 | from 3,000 | from 5,000 |
|-|-|-|-|-|-|
| Brightness step | 5 | 4 | 3 | 2 | 1 |

Circuits move one step every half second. When the direction changes, the old approach fades out before the new one starts.

## The protocol

A request is one line. The reply is `OK`, `OK …` or `ERR word`, and a listing is `OK n` followed by n lines.

| Request | What it does |
|-|-|
| `SELECT 09`, `SELECT 27`, `SELECT off` | Chooses the landing direction, or switches the lights off |
| `VISIBILITY meters` | Reports the visibility |
| `FAIL part` | Reports a failure. The part is `LAMP north 7`, `REGULATOR north a` or `SUPPLY a` |
| `REPAIR part` | Reports that the part has been mended. For the electrician only, even if the part is sound |
| `LIMIT row total together` | Sets how many of the row's lamps may be dark in all, and how many next to each other. `total` has to be less than the row's number of lamps, and `together` may equal it. For the electrician only |
| `LIMIT row total together FROM meters` | The same, for a limit that starts at that visibility, from 0 to 9999. It replaces any that the row has from exactly there. Plain `LIMIT` means `FROM 0` |
| `UNLIMIT row FROM meters` | Removes that limit, if there is one. `meters` is 1 to 9999, so every row keeps a limit from 0. For the electrician only |
| `SIGNIN token` | Makes this connection the electrician's. The token is the rest of the line, without the white space around it, and spaces inside it count exactly. The longest that fits on a line has 1,017 bytes |
| `TAG row a`, `UNTAG row a` | Hangs a maintenance tag on a circuit, or takes it off. For the electrician only |
| `INSPECT row` | Turns one row up to step 5, in place of any other that's inspected. For the electrician only |
| `INSPECT off` | Ends the inspection. Any caller may send it |
| `STATUS` | One line, as above |
| `WATCH` | From now on, also sends `EVENT` and the status line: at once, and whenever it changes |
| `ROWS` | Lists each row, as in `north marginal dark=1/4 together=1/1 critical=6,8` |
| `LIMITS` | Lists each row's limits by rising `FROM`, as in `north from=1500 total=16 together=1 applies=no` |
| `CIRCUITS` | Lists each circuit, as in `north a step=2 target=4 supply=ok regulator=ok tagged=no` |
| `LAMPS row` | Lists each lamp as `lit`, `off`, `unpowered` or `failed`, with its circuit, and its place in meters from threshold 09 |
| `REPAIRS 09`, `REPAIRS 27` | Lists the jobs that would make that direction usable, each as the command that reports it done |
| `ROWS AT meters`, `REPAIRS 09 AT meters`, `REPAIRS 27 AT meters` | Answers as if that visibility had just been reported, and changes nothing |

A row is judged by its limit with the greatest `FROM` that isn't above the reported visibility, from the moment that a report is accepted. The first limits are from 0.

In the status line, `state` is for the tower, and is about the selected direction: `off`, `inspecting`, `ramping`, `usable` or `unusable`. A direction that's within its limits is `usable` once the opposite approach is out, and every circuit that it needs is either cut off, or at or above the step for the visibility. Until then it's `ramping`. With no direction selected, it's `ramping` until every circuit is at its target, and then `inspecting` if an inspection is on, or else `off`. `09` and `27` are for the electrician, and are judged even with the lights off: `usable`, `marginal` or `unusable`. Marginal is still usable, but one more failed lamp could end that. `ROWS` names those lamps as `critical`.

`min09` and `min27` say how far the weather can fall. Each is the least visibility at which that direction would be usable or marginal with today's dark lamps, or `none` if there isn't one. They don't depend on the reported visibility, or on whether the lights are on.

An inspected row ramps to step 5 in any weather, even with no direction selected, and the other rows follow the tower. Once it's released, it ramps back to what the tower calls for. While an inspection is on, the status line ends with one more field, as in `inspect=north`.

The errors are `args` (the wrong words), `range` (a bad number), `missing` (no such row, lamp, circuit or direction), `denied` (not signed in), `order` (the row would have a smaller `total` or `together` at a better visibility than at a worse one) and `many` (the row would have more than five limits, counting the one from 0). A badly formed line gets its own error first, then `denied`, then `order`, then `many`. Those leave the connection open, and these close it: `unknown` (no such command), `token` (a wrong one), `long` (a line over 1,024 bytes), `full` (too many callers) and `down`. After `down` or no reply, a change may or may not have been saved, and it's safe to send it again. But an `UNTAG` that's sent again also takes off a tag that someone has hung in the meantime.

A caller may hang up without reading its replies. Every whole line that has reached the server is still obeyed in order, as if the caller had stayed. An unfinished last line is ignored, and an error that closes the connection stops the lines after it. **The limit is 64,000 bytes of unanswered lines,** which is room for 60 commands of the greatest length. Past that, a hang-up may lose the later ones. Over a network, the caller's own machine also throws away what it hasn't delivered when the first reply comes back, so keep such a batch to a few thousand bytes, which is still 60 ordinary commands. Only the replies can tell you that a batch was accepted and saved.

## Before you rely on it

- **Anyone may report the visibility, and a report never expires.** So a wrong or stale report keeps your easier limits applying, even through a restart, and the tower can be told `usable` in fog. A report only chooses among your limits, and doesn't count as changing one.
- **An inspection doesn't light the far approach, or a circuit that's cut off.** While `09` is selected, `INSPECT approach27` gets `OK` and shows in the status line, but the row's target is 0, and likewise for `27` and `approach09`. The row comes up by itself once the tower selects its direction or `off`. So check `CIRCUITS` before you take a dark row for failed lamps.
- **An inspection lasts until someone sends `INSPECT off`,** through a hang-up or a restart, and the tower's `SELECT off` doesn't put it out. Anyone may send that, even while you're walking the row. The tower is still told `usable` while a row is brighter than the visibility calls for, so it has to watch for `inspect` in the status line.
- **Each row is judged alone,** by its own limits, and there's no limit on the airfield as a whole. Neighbors are the lamps that follow one another on the ground along one row. An edge lamp and a threshold lamp give a pilot different signals, so they aren't neighbors, even at a corner. `threshold09 12` and `north 1` stand 2 m apart, and the runway stays open with both failed.
- **There is one electrician.** Several tokens are all that one person's, and any of them takes off any tag. So never give a token to a second person who works on the circuits: one's `UNTAG` would let a circuit go live under the other.
- **`marginal` warns of lamps only,** and not of a regulator, a supply or a tag. Under the first limits, any one of those takes a direction straight from `usable` to `unusable`. Nor does it warn of falling visibility, so watch `min09` and `min27` for that.
- **Changing a different lamp can sometimes spare another job, even an `UNTAG`.** A tag doesn't decide which lamps are changed: they're chosen first, as if every circuit worked. With `LIMIT north 16 1`, `north a` tagged and lamps 8 and 9 failed, the list is `REPAIR LAMP north 9` and `UNTAG north a`, though changing lamp 8 would do alone.
- **A circuit isn't safe to work on until its `TAG` has been answered `OK`.** While nothing can be saved, the lights obey nothing: a tag can't kill a circuit, the tower can't switch the lights, and ramps wait. Changes get `ERR down`, or no reply if the disk hangs, and watchers aren't told of the trouble.
- **Places on a full server go to whoever came first.** A caller that has sent a line keeps its place however long it's quiet, so enough quiet callers can keep out the tower and the electrician: 448, with 1,024 file descriptors. That's one more reason for a trusted network.

## What's proved

**The circuits**
- The approach lights for opposite directions are never on together.
- A circuit that's tagged, or has lost its regulator or supply, is dead. No command that's open to the tower takes a tag off, and `UNTAG` takes off just the one that it names.
- A circuit's target is the step for the visibility, or 0 with no direction selected. In the inspected row it's 5. But it's always 0 for a circuit that's cut off, and for the approach opposite the selected direction.
- Neither worse visibility nor an inspection ever calls for dimmer lights on a row that the tower needs.
- No command turns a circuit up. Each beat of the ramp moves every circuit one step toward its target, except that an approach waits until the opposite one is off. From any state, ten beats with no command between them bring every circuit to its target.

**The commands**
- `SELECT`, `VISIBILITY`, `LIMIT`, `UNLIMIT` and `INSPECT` change just their own setting. `FAIL` and `TAG` record just that failure or tag, and kill just the circuits that it cuts off. `REPAIR` clears just that failure.
- Nothing that a caller can send without signing in clears a failure, changes a limit, or starts or moves an inspection. Only `INSPECT off` ends one.
- A command that changes something gets `OK` only after a save has succeeded. That the save holds the change that was asked for is only tested.
- Nobody becomes the electrician unless Stet's token check has accepted their token.

**The limits**
- Every row has a limit from 0, and five at most. None is stricter than one for worse weather.
- A well-formed `LIMIT` from the electrician is refused exactly when it would break one of those rules, and then changes nothing.
- The limit that applies is the one with the greatest `FROM` that isn't above the visibility.
- Better visibility never closes a direction, whatever limits were set or removed.
- A direction is unusable exactly when its least visibility is `none`, or the reported visibility is below it.

**The judgments,** at every visibility
- A row is called unusable exactly when it's over one of its limits, and a direction exactly when a row that it needs is. Each dark lamp counts once, and neighbors are the lamps next to each other along one row, whichever circuits feed them. Lamps in different rows are never neighbors, however close they stand.
- A row that's wholly dark is unusable, and so is each direction that needs it, whatever limits were set or saved. When the tower is told `usable`, each row that it needs has a lamp alight.
- A row or a direction that's within its limits is called marginal exactly when one more failed lamp could close it. A row's critical lamps are just those that would.
- The tower's `state` is `usable` exactly when its direction is within the limits, the opposite approach is out, and every circuit that it needs is either cut off, or at or above the step for the visibility.
- Neither an inspection, nor the end of one, nor a beat of the ramp ever takes `usable` away.
- `state` is `inspecting` exactly when no direction is selected, an inspection is on and every circuit is at its target.
- `state` is `off` exactly when there's no direction and no inspection, and every circuit is dead, so never while a lamp is alight. `runway=off` only says that no direction is selected.
- An inspection never changes the reply to `ROWS` or `REPAIRS`.

**The repairs,** at every visibility
- Doing the listed repairs brings the direction within its limits, and skipping any one of them doesn't.
- No other way to do that changes fewer lamps. No job is listed twice, and tags come last.
- An `UNTAG` is listed only if the direction would stay unusable with that tag left on, every other listed job done, and every regulator and supply mended as well.

### Where the proofs stop

`usable` means only that the dark lamps are within your limits, which the electrician can raise until they excuse all but one lamp in each row. Repairs are for one visibility, and may not be enough for a worse one.

The proofs cover what each change does to the airfield, and how the airfield is judged. That a line leads to the right change, and that a reply shows the right judgment, is only tested. So a tagged circuit is proved dead, but it's only tested that `TAG north a` tags `north a`.

The proofs take the layout, the first limits and the brightness bands as given, and assume that Stet's store and token check work as they say. Three rules are also checked when saved data is read: opposite approaches aren't both on, a circuit that's cut off is dead, and each row's limits are in order and five at most.

### What's only tested

- **The protocol:** reading commands, handing each to the store, handing the right visibility's limits to `09`, `27`, `ROWS`, `LIMITS` and `REPAIRS` (with or without `AT`), the wording of replies and errors, the status line's `dark` total, and the half-second beat. Drawn runs of commands and restarts are checked against a plain model in src/model.tests, which shares no code with the server.
- **Inspections:** that one leaves the status line's `09`, `27`, `dark`, `min09` and `min27` alone.
- **Signing in:** reading the tokens, that a right one is accepted with any spaces in it, and that one token can take off another's tag.
- **Restarts:** a confirmed tag, untag, limit, removal of a limit, `INSPECT`, failure or repair survives crashes, power failures and failed writes. That relies on the disk keeping what it has saved. If a data file is cut short after a crash, the server can start without its latest changes, even tags, and may not say so.
- **Older data:** what an earlier version saved still opens, and a saved total of a whole row counts as one less. test/old_data has three sets of such data.
- **Events:** a watcher hears of each change of status, even while its own commands wait for the disk. One that stops reading holds nobody up, and no event splits a listing.
- **Hang-ups:** drawn batches have the same effect whether the caller hangs up or stays, and a shutdown finishes one that's under way, if that takes no more than about three seconds. test/hang_ups.stet sends the built server 60 lines of the greatest length, and hangs up.
- **Connections:** callers acting at once, the limits on a line's length and time, and shutdown. The scripts in test/ run the built server with 200 watchers and 35 limits, and until it's full.
