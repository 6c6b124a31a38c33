// Recognizes chordal graphs, in which every loop of four or more nodes has an edge across it, and
// uses their structure to solve problems that are hard on other graphs.

pub module

import ./src/graphs

pub type Graph = graphs.Graph
pub type BadEdge = graphs.BadEdge
