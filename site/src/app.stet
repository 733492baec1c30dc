import ./views/paper { Paper }

view Page() { <main><Paper/></main> }
