// Checks flexible-grid channel plans that are kept in records of your own design.

pub module

must be proved
must only panic explicitly
