# Satellite Timetable Splice
A TCP console that finds where a revised weather satellite timetable can take over from the running one without leaving an instrument in the wrong state.
