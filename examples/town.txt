# A box of views of an imagined town.

picture ferry: The ferry crossing, with no bridge
picture works: The bridge being built
picture fair: Fair day, seen from the bridge
picture church: The church without its spire
picture spire: Main Street and the spire
picture mill: The mill after the fire

ferry before works: there are no piers in the river yet
works before fair: the bridge is finished
church before spire
mill after works: the new parapet is in the corner

works dated 1887 to 1889: Grand Jury records
spire dated June 1904: written on the mount
fair dated 1910 or earlier: postmark
