// Sends a spacecraft's measurements with their most important bits first.

pub module
