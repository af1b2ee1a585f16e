# Notes

## Open questions about the spec
- **Which input format?** The spec says "polygons in longitude and latitude". The command reads GeoJSON.
- **Which projection of each family?** The command gives the equal-area one, as a PROJ string, since an analyst usually compares quantities across her map.
- **What does a region that's stretched north to south get?** The spec doesn't say. It gets a cylindrical projection in the transverse aspect. No oblique cone or cylinder is offered, so a diagonal region usually gets an azimuthal one.

## Rules that must always hold
1. My list of candidates has each of the three families exactly once, in order of score, with the recommended one first.
2. I see standard parallels only for a conic, and the southern one is never north of the other.
3. A polygon with fewer than three distinct points is refused by name. No polygon of mine is silently dropped.
4. A compact, round region gets an azimuthal projection, one stretched east to west at middle latitudes gets a conic, and one along the equator gets a cylindrical projection.
5. A region that crosses the antimeridian is measured in one piece, as it would be anywhere else, and its map doesn't cut it in two.
6. A region that contains a pole is measured in one piece, and gets an azimuthal projection if it stays on one side of the equator.
