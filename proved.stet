// Rules about several calls, or about functions that lend a place and so can't have claims. Each is
// a function that makes the real calls, in the part for its subject. README.md says which functions
// prove each of its rules. This file has no "pub module" line, so users can't import it.

part proved/open_records, proved/finished_records, proved/reopening
part proved/stores, proved/saving, proved/tries

import ./arrangements
import ./blocks { NeedsBlock }
import ./finished { Malformed }
import ./headers
import ./shapes { Shape }
import ./stores { NoRecord, NumberOutOfRange, OutOfNumbers, Store, Unloadable }
import ./trailing { Finished, Layout, Record, TooLarge }
