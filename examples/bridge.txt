picture ferry: The ferry, no bridge
picture fair: Fair day
picture quay: Turf boats
event bridge: The bridge opens
bridge dated 1889
ferry before bridge
fair after bridge
fair dated 1910 or earlier: postmark
