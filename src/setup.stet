// What the operator chooses at startup, apart from the library's own settings.
import cli
import settings
import ./mirrors { Mirror }

const default_quota = 100 << 30

pub data Setup {
  mirrors: List<Mirror>,
  quota: Int,  // the bytes that one member may store, counting each file once
}

// Stores files in several folders, and repairs damaged copies from the others.
data Arguments {
  mirror: List<cli.File>,  // a folder for one copy of every file (give two or more)
}

Arguments is cli.Cli { mirror as "--mirror" }

pub fn read() -> Setup {
  folders = cli.read<Arguments>("mirrored-store").mirror.map(folder => Mirror(folder.path()))
  if folders.size < 2 { fail settings.invalid("--mirror", "give it at least twice") }
  for at, mirror in folders {
    for earlier in folders[..at] {
      // A folder that can't be looked at is on a failed disk, and the others still have to serve.
      overlaps = mirror.overlaps(earlier) catch e {
        Log.line("can't look at a mirror: {e}")
        false
      }

      if overlaps {
        fail settings.invalid("--mirror", "{mirror.name} overlaps {earlier.name}")
      }
    }
  }

  quota = settings.size("QUOTA", :binary, min: 0, unit: 1) else default_quota
  Setup { mirrors: folders, quota }
}

pub fn current() -> Frozen<Setup> { settings.Given<Setup>.get() }
