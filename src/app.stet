// The state of the interface. It knows nothing about the screen or the files.

pub data App { left: Text, right: Text }
