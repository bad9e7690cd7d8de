# The date vocabulary of an imaginary village. README.md explains each kind of statement.

years 1840 to 1999
ignore the

# A season is anything that comes round once a year.
season spring, springs = March 1 to May 31
season summer, summers = June 1 to August 31
season autumn, autumns, fall, falls = September 1 to November 30
season winter, winters = December 1 to February 29
season haying, haytime = June 15 to July 20
season harvest, harvests = August 15 to October 10
season Christmas, Christmases = December 24 to December 26
season year = January 1 to December 31
season January = January 1 to January 31
season February = February 1 to February 29
season March = March 1 to March 31
season April = April 1 to April 30
season May = May 1 to May 31
season June = June 1 to June 30
season July = July 1 to July 31
season August = August 1 to August 31
season September = September 1 to September 30
season October = October 1 to October 31
season November = November 1 to November 30
season December = December 1 to December 31

number a, an = 1
number a couple, a couple of = 2 to 3
number a few = 2 to 5
number several = 3 to 7

# The parts overlap, since people don't agree on where one ends.
part early, beginning, start = 0 to 2/5
part mid, middle = 3/10 to 7/10
part late, end = 3/5 to 1

# A name that's given twice has both meanings. "The end" may also be the very last day.
part beginning, start = 0 to 0
part end = 1 to 1
period the nineties = 1890s
period the nineties = 1990s
period the twenties = 1920s
period the thirties = 1930s
period the turn of the century = 1897 to 1903
period the Great War, the war = 4 August 1914 to 11 November 1918
period the Second War, the war = 3 September 1939 to 2 September 1945

phrase (in|on|at|during|back in|sometime in) {when} = {when}
phrase {part} [in|of] {when} = {when}, {part}
phrase (about|around|circa|c) {when} = {when}, within 1 year
phrase (before|prior to|pre) {when} = {when}, before
phrase (after|post) {when} = {when}, after
phrase (shortly|just|not long) before {when} = {when}, back 1 to 180 days
phrase (shortly|just|not long|soon) after {when} = {when}, forward 1 to 180 days

phrase {season} [that] {date} = {date}, same {season}
phrase {season} of {when} = {when}, same {season}
phrase [last] {season} before {when} = {when}, previous 1 {season}
phrase [first] {season} (after|following) {when} = {when}, next 1 {season}
phrase {number} {season} before {when} = {when}, previous {number} {season}
phrase {number} {season} after {when} = {when}, next {number} {season}

# "Two years after" is rounded to the nearest year.
phrase {number} (year|years) before {when} = {when}, back {number} years, within 6 months
phrase {number} (year|years) after {when} = {when}, forward {number} years, within 6 months
phrase {number} (month|months) before {when} = {when}, back {number} months, within 15 days
phrase {number} (month|months) after {when} = {when}, forward {number} months, within 15 days
phrase {number} (week|weeks) before {when} = {when}, back {number} weeks, within 3 days
phrase {number} (week|weeks) after {when} = {when}, forward {number} weeks, within 3 days
phrase {number} (day|days) before {when} = {when}, back {number} days
phrase {number} (day|days) after {when} = {when}, forward {number} days

# In October, "last summer" may be the one just gone or last year's.
phrase last {season} = issue, previous 1 {season}
phrase last {season} = issue, previous 1 year, same {season}
phrase this {season} = issue, same year, same {season}
phrase next {season} = issue, next 1 {season}
phrase {number} {season} ago = issue, previous {number} {season}
phrase {number} (year|years) ago = issue, back {number} years, within 6 months

# A landmark is one day, which needn't be known. Its first name is its own, and it may share others.
landmark the mill fire, the mill burned = October 1923 to January 1924
landmark the mill reopened = two summers after the mill fire
landmark the school closed = 1930 to 1932
landmark the bus came = the autumn after the school closed
landmark the bus came = before 1932
landmark the old flood, the flood = the spring of 1912
landmark the great flood, the flood = 16 March 1947
landmark the new bridge, the bridge opened = a year after the flood
landmark the chapel bell cracked

order the mill reopened < the chapel bell cracked < the school closed

# These rest on two dates, or leave one end open.
phrase {when} or {other} = {when} or {other}
phrase {when} but {other} = {when} and {other}
phrase after {when} and before {other} = {when}, after and {other}, before
phrase between {when} and {other} = {when}, after and {other}, before
phrase between {when} and {other} = {when}, onward and {other}, until
phrase (a|one) {season} between {when} and {other} = {when}, after, same {season} and {other}, before, same {season}
phrase [from] {when} (to|until) {other} = {when}, onward and {other}, until
phrase (by|until) {when} = {when}, until
phrase from {when} (on|onward) = {when}, onward
