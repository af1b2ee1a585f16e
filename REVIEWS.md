# Reviews

## 2027-01-07, at de34aa2
I found one bug, which takes an unusual region. Nothing else that I tried broke a rule, apart from the known gaps below.

What I tried, on the built program:
- 6,000 random regions, with slanted edges, holes, wavy polar caps and belts, in either direction and across the antimeridian. I checked the centroid, latitudes, reach, ranges, cut, and what's left out against a separate calculation. Leaving polygons out gave the same map as deleting them.
- Boxes around the world, holes that take out a pole, both poles at once, balanced regions, and regions that are meters from a pole.
- Odd values for each option. Input that's cut short, doubled, nested or in the wrong encoding, or has duplicate keys or control characters. A link, a pipe, the program's own output, and a full disk.
- Size, with all three options: 100,000 lakes, 172,800 features, and combs, spirals and thin rings of up to 600,000 points each took under 4 s. 12,000 belts around the globe took 13 s.

PROJ wasn't run.

### Bug: a wide sector that reaches a pole is taken to go all around the globe, and its map cuts it in two
This is 30°E eastward to 70°W, from 60°S to the north pole. No option is needed.

```
{"type":"MultiPolygon","coordinates":[
[[[30,-60],[180,-60],[180,60],[30,60],[30,-60]]],
[[[-180,-60],[-70,-60],[-70,60],[-180,60],[-180,-60]]],
[[[30,60],[180,60],[-180,60],[-70,60],[-70,90],[30,90],[30,60]]]]}
```

**The right answer** is `Longitudes: 30°E eastward to 70°W` and `+proj=cea +lon_0=160`. The region has a gap of 100°, so by rule 5 its map mustn't cut it. The edge from `[-70,90]` to `[30,90]` is just the pole, and covers no longitudes. The program gives that answer if the third polygon is split at the antimeridian.

**The program** prints the right centroid, 13.6417°N 160°E, but then `Longitudes: all`, and recommends `+proj=cea +lon_0=0`. That map is cut at 180°, near the middle of the region. It exits with 0, and there's no note.

It also happens to the single ring `[[100,-40],[180,-40],[-180,-40],[-60,-40],[-60,90],[100,90]]`, where `--compare` offers `+lon_0=0` in place of `+lon_0=-160`. At the south pole, `[[-100,-60],[0,-60],[100,-60],[100,-90],[-100,-90]]` gets `Longitudes: all` too, though with a note.

### Known gaps, for the owner to decide
README.md or NOTES.md names each of these, but each could hurt a user. The worst come first.

1. **An edge from -180 to 180 can be given no length, with no note.** The belt `[[-180,-20],[180,-20],[179.999999,20],[0,20],[-180,20]]` has one corner that's 10 cm off the antimeridian. It's measured as 20°S to 90°N, and gets an azimuthal map of the north pole. With 180 there, it's 20°S to 20°N and gets a cylinder. Should rule 7 give a note when such an edge makes a ring go around a pole?
2. **A sector that reaches a pole and covers over half the globe becomes the rest of the globe, with no note.** The region in the bug, written as the one ring `[[30,-60],[180,-60],[-180,-60],[-70,-60],[-70,90],[30,90]]`, gets an azimuthal map centered on its antipode, 13.6417°S 20°W. That follows from the rule that a ring around the globe encloses its smaller side.
3. **A polygon with a small tangle can be left out although it covers N km²,** which rule 11 forbids if area means the ground covered. The box from `[0,0]` to `[1,1]`, with a hole from `[0.85,0.4]` to `[1.1,0.6]`, covers 11,993 km², but `--min-area 11900` leaves it out. It's kept if the hole stops at longitude 1. The shortfall can also pass the 5% that NOTES.md gives, since a repeated hole is subtracted each time. The box from `[0,0]` to `[10,10]`, with ten copies of a hole from `[1,1]` to `[2.5,2.5]`, covers 1,202,000 km², and `--min-area 1000000` leaves it out.
4. **A hole that shares an edge with its ring can change the family, with no note.** The box from `[0,30]` to `[40,70]`, less the box from `[0,40]` to `[40,70]`, gets a transverse cylinder with a range of 0.9551 to 1.0470. The same ground as one box gets a conic, with 0.9977 to 1.0023.
5. **An island that's split at the antimeridian is judged in halves,** as the ticket asks. The box from `[179.85,-17]` to `[180.15,-16.8]`, beside a larger island, is kept by `--min-area 500`. Split at 180, as GeoJSON advises, both halves are left out.
6. **An unfit islet has the input refused, whatever `--min-area` is.** A bow tie that's 100 m wide stops a run with `--min-area 100`, so it still has to be deleted by hand. It is named.
7. **Overlaps pull the center.** The box from `[0,30]` to `[40,50]` is centered on 20°E. With its western quarter listed too, it's centered on 16.9704°E.
8. **A direction's reach can be far short near the centroid's antipode.** The box from `[-10,-10]` to `[10,10]`, with an islet from `[179.25,0.01]` to `[180.75,0.02]`, reaches "1594 km north". With a corner added at `[180,0.01]`, it reaches 20014 km. The pick was the same.
