             A HISTORY OF PINE FALLS

                   CHAPTER IV.
             THE MILL AND THE SCHOOL.

The first rnill in the town was built in the spring
of 1791 by Josiah Thackray, who had corne up the
river with his wife, two sons and a yoke of oxen.
Before that tirne the farmers carried their corn
eleven miles to be ground, and a man who left horne
at dawn could not hope to return before dark.

Thackray chose a place just below tbe falls, where
the stream runs between two walls of rock. Every
tearn in the valley was called out to draw stone,
and by the end of summer the darn was finished. It
is said that the whole settle-
ment turned out to see the great wheel turn, and
that old Mrs. Pruitt, who had never seen such a
thing, would not go near it for a year.

The mill did a good business frorn the first. We
learn from the town books that it ground four
thousand bushels in 18O2, and we learn from his
own letters that the miller was often paid in wool,
butter or labor, for there was little rnoney in the
country. A saw mill was added soon after, and most
ofthe houses on the cornmon were built with its
boards.

The great flood of 1826 carried away the dam, tlie
bridge and a barn belonging to Deacon Wetherby. The
vvater rose nine feet in a single night. Not a life
was lost, but it was many years before the govern-
rnent could be brought to pay for a new bridge, and
in the meantime the people crossed by a ferry.

The first school was kept in a srnall room over the
store, by Miss Abigail Pruitt. The children carne on
foot from every farrn within three miles, to learn
to read, write and cipher. Each farnily sent a cord
of wood to keep thern warm, and tbe teacher had one
dollar a week and her board. She is remembered as a
stern but just wornan, wbo could quiet the room with
a look.

In 1834 the town voted to build a school house of
brick near the churcb. Deacon Wetherby gave the
1and, and tbe bell was the gift of Captain Harrnon,
who had brought it from a ship. Sorne of the older
people thought the cost too great, and the rnatter
was argued at three meetings. But the house was
built, and it stands to this day, a plain and
modest building under the elrns, where the young
folks of the village still learn their lessons.
