# Course outcome coverage map

An HTTP service where course leads map assessments to a degree's learning outcomes, and a committee
can lock the year's map only when every route to graduation covers them.
