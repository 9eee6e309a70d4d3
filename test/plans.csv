old_plan,new_plan
talk,Basic
surf,Plus
travel,Roaming
