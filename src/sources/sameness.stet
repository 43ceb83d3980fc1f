// Tells whether two things are "the same file". That's three questions, and no answer can stand in
// for another.
// - `Stamp.is_hard_link_to`: do two paths have the same bytes, so that one needn't be read? It
//   ignores the paths, and needs equal stamps, of a file that has several names.
// - `Source.is_same`: is this the very file whose bytes or id I've kept? It needs the same path and
//   stat, so hard links differ. It ignores `linked`, which packing loses.
// - `Identity`: does a night's name still lead where it did? It ignores the size and the
//   modification time, since a folder that gains a file is the same night.
// Whether a night is given twice goes by none of these, but by `Backup.full_path`.
part of sources

// What tells a file from others, and from its own earlier states. If it has several names, `linked`
// is when its contents or its details last changed.
pub type Stamp { stat: io.Stat, linked: FileTime? }
  claim 0 <= @stat.size <= Size.largest()

// Returns none if the file is too large, as a sparse one can be.
fn Stamp.of(details: Metadata) -> Stamp? {
  stat = io.Stat {
    kind: details.kind,
    size: try Size.of(details.size),
    modified: details.modified,
    device: details.device,
    inode: details.inode,
  }

  Stamp { stat, linked: if details.links > 1 { details.changed } else { none } }
}

pub fn Stamp.size(self) -> Size { @stat.size }

// Whether these are of two names for one file, which so have the same bytes. Equal inodes aren't
// enough, since some disks show a file's snapshots with the same one.
pub fn Stamp.is_hard_link_to(self, other: Stamp) -> Bool {
  @linked is not none and @linked == other.linked and @stat == other.stat
}

pub fn Source.is_same(self, other: Source) -> Bool {
  @stamp.stat == other.stamp.stat
    and @name == other.name
    and @backup.encoded() == other.backup.encoded()
}

// What tells a file or a folder from any that later takes its name. That one may get its inode too.
data Identity { device: Int, inode: Int, created: Int? }

fn Identity.of(handle: OpenFile, path: Path) -> Identity {
  details = match FileInfo.stat_of(handle) {
    :ok(details) => details
    :failed(reason) => fail io.error(path, reason)
  }

  created = match FileInfo.id_of(handle) {
    :ok(id) => id.created
    :unsupported => none
    :failed(reason) => fail io.error(path, reason)
  }

  Identity { device: details.device, inode: details.inode, created }
}
