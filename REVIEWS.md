# Reviews

## 2027-01-07, at de34aa2
I found one bug, which takes an unusual region. Nothing else that I tried broke a rule, apart from the known gaps below.

What I tried, on the built program:
- 6,000 random regions, with slanted edges, holes, wavy polar caps and belts, in either direction and across the antimeridian. I checked the centroid, latitudes, reach, ranges, cut, and what's left out against a separate calculation. Leaving polygons out gave the same map as deleting them.
- Boxes around the world, holes that take out a pole, both poles at once, balanced regions, and regions that are meters from a pole.
- Odd values for each option. Input that's cut short, doubled, nested or in the wrong encoding, or has duplicate keys or control characters. A link, a pipe, the program's own output, and a full disk.
- Size, with all three options: 100,000 lakes, 172,800 features, and combs, spirals and thin rings of up to 600,000 points each took under 4 s. 12,000 belts around the globe took 13 s.

PROJ wasn't run.

### Bug: a wide sector that reaches a pole is taken to go all around the globe, and its map cuts it in two
This is 30°E eastward to 70°W, from 60°S to the north pole. No option is needed.

```
{"type":"MultiPolygon","coordinates":[
[[[30,-60],[180,-60],[180,60],[30,60],[30,-60]]],
[[[-180,-60],[-70,-60],[-70,60],[-180,60],[-180,-60]]],
[[[30,60],[180,60],[-180,60],[-70,60],[-70,90],[30,90],[30,60]]]]}
```

**The right answer** is `Longitudes: 30°E eastward to 70°W` and `+proj=cea +lon_0=160`. The region has a gap of 100°, so by rule 5 its map mustn't cut it. The edge from `[-70,90]` to `[30,90]` is just the pole, and covers no longitudes. The program gives that answer if the third polygon is split at the antimeridian.

**The program** prints the right centroid, 13.6417°N 160°E, but then `Longitudes: all`, and recommends `+proj=cea +lon_0=0`. That map is cut at 180°, near the middle of the region. It exits with 0, and there's no note.

It also happens to the single ring `[[100,-40],[180,-40],[-180,-40],[-60,-40],[-60,90],[100,90]]`, where `--compare` offers `+lon_0=0` in place of `+lon_0=-160`. At the south pole, `[[-100,-60],[0,-60],[100,-60],[100,-90],[-100,-90]]` gets `Longitudes: all` too, though with a note.

### Known gaps, for the owner to decide
README.md or NOTES.md names each of these, but each could hurt a user. The worst come first.

1. **An edge from -180 to 180 can be given no length, with no note.** The belt `[[-180,-20],[180,-20],[179.999999,20],[0,20],[-180,20]]` has one corner that's 10 cm off the antimeridian. It's measured as 20°S to 90°N, and gets an azimuthal map of the north pole. With 180 there, it's 20°S to 20°N and gets a cylinder. Should rule 7 give a note when such an edge makes a ring go around a pole?
2. **A sector that reaches a pole and covers over half the globe becomes the rest of the globe, with no note.** The region in the bug, written as the one ring `[[30,-60],[180,-60],[-180,-60],[-70,-60],[-70,90],[30,90]]`, gets an azimuthal map centered on its antipode, 13.6417°S 20°W. That follows from the rule that a ring around the globe encloses its smaller side.
3. **A polygon with a small tangle can be left out although it covers N km²,** which rule 11 forbids if area means the ground covered. The box from `[0,0]` to `[1,1]`, with a hole from `[0.85,0.4]` to `[1.1,0.6]`, covers 11,993 km², but `--min-area 11900` leaves it out. It's kept if the hole stops at longitude 1. The shortfall can also pass the 5% that NOTES.md gives, since a repeated hole is subtracted each time. The box from `[0,0]` to `[10,10]`, with ten copies of a hole from `[1,1]` to `[2.5,2.5]`, covers 1,202,000 km², and `--min-area 1000000` leaves it out.
4. **A hole that shares an edge with its ring can change the family, with no note.** The box from `[0,30]` to `[40,70]`, less the box from `[0,40]` to `[40,70]`, gets a transverse cylinder with a range of 0.9551 to 1.0470. The same ground as one box gets a conic, with 0.9977 to 1.0023.
5. **An island that's split at the antimeridian is judged in halves,** as the ticket asks. The box from `[179.85,-17]` to `[180.15,-16.8]`, beside a larger island, is kept by `--min-area 500`. Split at 180, as GeoJSON advises, both halves are left out.
6. **An unfit islet has the input refused, whatever `--min-area` is.** A bow tie that's 100 m wide stops a run with `--min-area 100`, so it still has to be deleted by hand. It is named.
7. **Overlaps pull the center.** The box from `[0,30]` to `[40,50]` is centered on 20°E. With its western quarter listed too, it's centered on 16.9704°E.
8. **A direction's reach can be far short near the centroid's antipode.** The box from `[-10,-10]` to `[10,10]`, with an islet from `[179.25,0.01]` to `[180.75,0.02]`, reaches "1594 km north". With a corner added at `[180,0.01]`, it reaches 20014 km. The pick was the same.

## 2027-01-07, at d5176d0
I looked where the review above didn't, and found two more bugs. Both are at the antimeridian, and both take an unusual input. The code hasn't changed since that review, so its bug and its gaps still stand.

What I tried, on the built program:
- 12,000 regions made of grid cells, each written both as traced outlines and as one box for each cell. They had holes that touch, notches at the poles and the antimeridian, and longitudes from 0 to 360. The two reports differed in 95. In those that I looked at, it was an exact tie, or the sampling of the reach that NOTES.md describes.
- 14,000 belts and polar caps with lakes, beginning at every tenth of a degree. None was refused.
- Holes in a box around the world or in a belt, and spurs with no width.
- Odd but allowed JSON, such as a byte-order mark, lone surrogates, huge numbers and a million properties. Parts of the wrong type. Closed standard streams, and a full standard error.
- Rings of up to 400,000 points that are shuffled, doubled, retraced or their own hole, each in under 3 s. A traced raster with 164,000 holes took 2 s. A coastline of 44 million points, just under the limit of 1 GiB, took up to 129 s and about 8.5 GB.

PROJ wasn't run.

### Bug 1: a spur along the antimeridian turns a small region into a polar cap
This is the box from 170°E to 170°W and from 60°N to 70°N, with a point on each side of the antimeridian where it crosses. At the northern crossing, the outline overshoots by 111 m and comes back, as it might where two halves were stitched together. No option is needed.

```
{"type":"Polygon","coordinates":[[[170,60],[180,60],[-180,60],[-170,60],[-170,70],
[-180,70],[-180,70.001],[180,70.001],[180,70],[170,70],[170,60]]]}
```

**The right answer** is a center of 64.8001°N 180°, latitudes of 60°N to 70.001°N, and a reach of 740 km. By rule 5, it's measured as it would be anywhere else, and the program gives those latitudes and that reach for the same outline at 90°E, or with its longitudes written from 170 to 190. README.md says that an edge from -180 to 180 has no length unless it's a side of a box around the world, and this is no such box.

**The program** takes in the whole Arctic north of 70°N. It prints a center of 88.3982°N 180°, `Latitudes: 60°N to 90°N`, `Longitudes: all` and a reach of 3161 km. It exits with 0, and there's no note. With the spur at the southern crossing instead, the center is 89.1788°N 0°.

NOTES.md's line on such an edge, "if the ring runs along the antimeridian to it and back from it", can be read as allowing this. If so, it's at odds with rule 5 and README.md.

### Bug 2: a hole across the antimeridian gives a belt the wrong reach, range and family
This is the world from 75°S to 75°N, less the Pacific. Run it with `--compare`.

```
{"type":"Polygon","coordinates":[
[[-180,-75],[180,-75],[180,75],[-180,75],[-180,-75]],
[[100,-70],[260,-70],[260,70],[100,70],[100,-70]]]}
```

**The right answer** is a reach of 12231 km, and an azimuthal map with a range of 0.5736 to 1.7434. The centroid is 0° 0°, and the farthest places are 70°N and 70°S on the antimeridian, which are 110° away. The greatest scale is then 1 / cos 55°. The program gives that answer if the belt is written from 0 to 360, and the same reach and range if the hole is turned to lie from -80 to 80. Rules 5 and 9 call for it here too. The hole shares no edge with its ring, so that limit doesn't apply.

**The program** prints a reach of 20015 km, which is that of a point in the middle of the hole. It recommends a cylinder with a range of 0.3207 to 3.1180, and says that the azimuthal map's "scale varies more than twentyfold". It exits with 0, and there's no note. With 88 in place of 75, `--keep shape` refuses the input, saying that no conformal map can show it, although it gives a stereographic map for that belt written from 0 to 360.

### More known gaps, for the owner to decide
README.md or NOTES.md allows each of these, but each could hurt a user, and none gets a note. The worst come first.

1. **A region that goes all the way around gets a cylinder that's cut at 180°, wherever its bulk is.** Take the Pacific, as the box from `[120,-60]` to `[280,60]`, and the Southern Ocean, as the box from `[-180,-70]` to `[180,-60]`. The centroid is 8.1572°S 160°W, but the pick is `+proj=cea +lon_0=0`, which splits the Pacific. With `+lon_0=-160`, only the belt would be cut. Should such a region keep its centroid's meridian?
2. **A spur with no width counts toward the bounds and the reach, and can change the family.** The box from `[0,40]` to `[40,50]` gets a conic. With a spur from `[20,50]` to `[20,80]` and back, which adds no ground, it gets a transverse cylinder.
3. **A small island that's written as a hole is subtracted, if it lies in a bay.** Take the ring `[[0,40],[20,40],[20,45],[5,45],[5,55],[0,55]]`, with the box from `[15,51]` to `[16.5,52.5]` as its hole. It's accepted, and centered on 44.758°N 7.8364°E. As two polygons, the center is 44.9462°N 8.0167°E. The same slip is refused by name if the island is beyond the ring's bounds.
