// The values of rates and limits, which the server and the page both print.

pub type Unit = percent | pesos | umas | days | number
