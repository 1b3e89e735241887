// What every form of the command is given. The watch and the clerks have to be given the same.

pub data Config { records: Path, returns_path: Path, retention: Duration }
