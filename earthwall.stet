// Rain, rising damp and replastering on an earthen wall, for a program in C++ to call.
