# Notes

## Rules that must always hold
1. My list of candidates has each of the three families exactly once, in order of score, with the recommended one first.
2. I see standard parallels only for a conic, and the southern one is never north of the other.
3. A polygon with fewer than three distinct points is refused by name. No polygon of mine is silently dropped: those that `--min-area` leaves out are counted in the report.
4. A compact, round region gets an azimuthal projection, one stretched east to west at middle latitudes gets a conic, and one along the equator gets a cylindrical projection. With `--keep shape`, it only misses that family if the conformal map is ruled out.
5. A region that crosses the antimeridian is measured in one piece, as it would be anywhere else, and its map doesn't cut it in two unless it goes all the way around the globe.
6. A region that contains a pole is measured in one piece, never gets a conic, and gets an azimuthal projection if it stays on one side of the equator. With `--keep shape`, it's refused if that azimuthal map is ruled out.
7. If any edge of mine is taken to be shorter than I wrote it, I get a note, unless its ends are on one meridian, or it's along the only pole that its ring touches. Otherwise a good run leaves standard error empty.
8. A polygon whose tangled parts have more than 5% of the area of the rest is refused by name, wherever they lie and however narrow they are. Loops of up to 1% are let through, and a sound polygon is never refused as tangled.
9. No place in my region has a scale outside the range that's printed for a map, and both ends of that range occur there, each to within 0.0001.
10. I'm never given a conformal map that can't show all of my region.
11. With `--min-area N`, a polygon that covers N square kilometers or more is never left out, even if it has a flaw that's let through.
12. A polygon that's left out never sways the center, the scores or a range.
13. My region gets the same report however I write its longitudes across the antimeridian, within the limits that README.md gives.
14. Each reach is right to within a kilometer, and adding a corner along an edge never moves one by more than that.

With `--min-area`, "my region" is the polygons that are left. Rules 3, 7 and 8 cover every polygon in the input.

## Other rules
Reading the input:
- Longitudes run from -360 to 360, and latitudes from -90 to 90. Altitudes are ignored. The JSON reader takes up to 1 GiB.
- A coordinate that's within a billionth of a degree of a whole number is read as that number, so 180.00000000000006 is 180.
- Points are distinct when their coordinates differ. So `[180, 66]` and `[-180, 66]` are two points, as are two longitudes at a pole, which lets a polar cap be written as a box.
- A feature is named by its `name` or `NAME` property, or else its `id`, and always by its number.

Refusals and notes:
- Only the first problem is reported, and a refused input gets no note.
- A point, a line, a feature with no geometry and an input with no polygons are refused.
- A polygon has no area if it's under about a tenth of a millimeter wide on average. It's also refused if one of its holes has fewer than three distinct points.
- A place is tangled if the ring winds around it backward or more than once, or if the holes do, or if it's in a hole but not in the ring. Areas are measured on the globe, and the limit is about 2.5% of the rest. But a hole whose middle is beyond its ring's longitudes or latitudes is refused however small it is.
- There's at most one note, about the shortened edge that spans the most as it was taken, or the first of those within a billionth of a degree of each other. Holes' edges and closing edges count. It gives the longitudes as they were read, so 350 stays 350.

What a ring encloses:
- An edge is straight in longitude and latitude, as in GeoJSON. One that spans exactly 180° of longitude goes the way that it's written.
- A ring may run in either direction, and needn't repeat its first point.
- README.md's rule for an edge from -180 to 180 goes for any edge that spans exactly 360°, such as one from 0 to 360. A run along its meridian is measured from where the ring joins that meridian, whatever it does on the way.
- Unless it has an edge along the only pole that it touches, a ring around the globe encloses its smaller side, or the northern one if they tie. So a ring along the equator encloses the north, in either direction, and the south has to be written as a box. With a hole that also goes around, it encloses the belt between the two.
- A run along a meridian is no edge, for the reach or for a range, where a ring or a hole goes to a pole and back to take it in, as a box around a polar cap does, or where the two sides of a box around the world meet. So a hole can take the pole out of a cap, whether that hole is written as a box or goes around the pole.

Measuring:
- The latitudes are those that the outer rings' corners span, plus any pole that's inside the region, and the edge of any hole that takes a pole out. Corners on a run to a pole that's no edge don't count.
- A hole's edge counts toward a range. But where a hole strays outside its ring and is let through, it doesn't stretch the latitudes, the reach or a range.
- The reach in a direction is how far the region extends that way on an azimuthal equidistant map about the centroid. It's measured at the corners, at least every half degree along each edge, and all along an edge that's more than 120° away. So it's at most half a kilometer short before it's rounded.
- Holes only count toward the reach if the centroid's antipode is in one, and then their ring doesn't. If the region covers that antipode, or comes within a millimeter of it, every reach is half the globe.
- A region that's balanced about the globe's center has no centroid, and is measured from the middle of its bounds.

Choosing:
- A region is round until its reach is 1.6 times half its span of latitude, or 1.6 times its larger reach east or west.
- A region is polar if it touches a pole or spans 359° of longitude, and its middle latitude is 15° or more from the equator. Its conic then scores 0. So does its cylindrical family, unless it has latitudes on both sides of the equator. Touching the equator isn't enough.
- A transverse cylinder is only considered if the whole region is within 90° of longitude of its centroid. No oblique cone or cylinder is offered.
- A region that's stretched east to west, and lies on both sides of the equator, scores at least 33 for a cylinder, unless the normal one is ruled out.
- Scores are rounded down, and one that's rounded down to 0 counts as 0 in a comparison.

The maps:
- The center is the centroid. But if the meridian opposite it is among the region's longitudes, a conic or a normal cylinder is centered on the middle of the region's bounds.
- A map that's centered on the antimeridian has `+lon_0=180`, and never -180.
- The standard parallels are a sixth of the way in from the region's southern and northern edges.
- An equal-area normal cylinder's `+k_0` is the mean cosine of the region's band of latitudes.
- Within about 300 meters of a pole, a normal cylinder's `+k_0` is printed as 0, which shows nothing. Such a Mercator is ruled out, and such an equal-area map "varies more than twentyfold".
- The limit of twentyfold is judged before the scales are rounded. If every map is past it, the first is named for the least distortion.

Leaving out islets:
- A place may be ground unless no ring winds around it, or the outer ring does so once and it's in one hole or more.
- A polygon is kept if it's so near `--min-area` that rounding could account for the difference, which is less than a strip a tenth of a millimeter wide along its rings.
- The share that's left out goes by the areas that count toward the centroid, where a backward loop or a stray or repeated hole is subtracted. It can be printed as 0.00% or 100.00%, although some polygons are left out and some are left.
- `--min-area` may have an exponent, as in `1e3`.
