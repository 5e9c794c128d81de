.nudges { display: flex; flex-wrap: wrap; justify-content: space-between; align-items: center; margin-bottom: -.625rem }
.nudges p { margin: 0 }
