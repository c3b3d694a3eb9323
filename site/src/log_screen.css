.choices { display: grid; grid-template-columns: repeat(2, minmax(0, 20rem)); gap: .75rem }
select { min-width: 0; text-overflow: ellipsis }
