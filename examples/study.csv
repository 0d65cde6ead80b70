Search,Method,Place,Title,Employer
night nurse,old,1,"Staff Nurse, Nights",City Hospital
night nurse,old,2,Night Porter,Station Hotel
night nurse,old,3,Night Nurse,Elm Lodge
night nurse,old,4,Nursery Nurse,Little Acorns
night nurse,old,5,Dental Nurse,Park Dental
night nurse,old,6,Veterinary Nurse,Abbey Vets
night nurse,old,7,Bank Nurse,City Hospital
night nurse,old,8,Night Care Assistant,Elm Lodge
night nurse,old,9,School Nurse,Moor Academy
night nurse,old,10,Night Shift Picker,Pennine Foods
night nurse,new,1,Night Nurse,Elm Lodge
night nurse,new,2,"Staff Nurse, Nights",City Hospital
night nurse,new,3,Bank Nurse,City Hospital
night nurse,new,4,Night Care Assistant,Elm Lodge
night nurse,new,5,Hospice Nurse,St Luke's
night nurse,new,6,Dental Nurse,Park Dental
night nurse,new,7,School Nurse,Moor Academy
night nurse,new,8,Veterinary Nurse,Abbey Vets
night nurse,new,9,Nursery Nurse,Little Acorns
night nurse,new,10,Ward Sister,City Hospital
van driver,old,1,Van Driver,Swift Parcels
van driver,old,2,Van Sales Adviser,Kirkstall Motors
van driver,old,3,Bus Driver,Aire Transit
van driver,old,4,Delivery Driver,Pennine Foods
van driver,old,5,Forklift Driver,Calder Timber
van driver,old,6,Courier,Dash
van driver,old,7,Taxi Driver,Amber Cars
van driver,old,8,Driving Instructor,Pass First
van driver,old,9,Removals Driver,Moss & Sons
van driver,old,10,Van Mechanic,Kirkstall Motors
van driver,new,1,Van Driver,Swift Parcels
van driver,new,2,Delivery Driver,Pennine Foods
van driver,new,3,Courier,Dash
van driver,new,4,Removals Driver,Moss & Sons
van driver,new,5,Bus Driver,Aire Transit
van driver,new,6,Taxi Driver,Amber Cars
van driver,new,7,Forklift Driver,Calder Timber
van driver,new,8,Van Mechanic,Kirkstall Motors
van driver,new,9,Driving Instructor,Pass First
van driver,new,10,Van Sales Adviser,Kirkstall Motors
